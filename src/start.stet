// A good place to start: a cell that can be filled in from its two totals alone.
import ./clues { Clue }
import ./combinations
import ./digits { Digit, Digits }
import ./puzzle { Puzzle }

pub data Start { cell: Size, digit: Digit, across: Clue, down: Clue }

// Of the cells whose totals share just one digit, returns the easiest to spot.
pub fn find(puzzle: Puzzle) -> Start? {
  crossings = clues.by_cell(puzzle.grid, puzzle.clues)
  starts = puzzle.grid.white_cells().filter_map(cell => {
    across = puzzle.clues[crossings[cell].across]
    down = puzzle.clues[crossings[cell].down]
    digit = try usable(across).intersection(usable(down)).single()
    Start { cell, digit, across, down }
  })

  starts.min_by(
    start => (
      ways(start.across).size + ways(start.down).size,
      start.across.run.cells.size + start.down.run.cells.size,
    )
  )
}

// Gives the reason in three short sentences.
pub fn Start.explanation(self) -> List<Text> {
  [describe(@across), describe(@down), "They share only the {@digit}, so it goes where they cross."]
}

fn describe(clue: Clue) -> Text {
  subject = "{clue.total} {clue.run.direction.name} in {clue.run.cells.size} cells"
  digits = usable(clue).list().map(digit => "{digit}")
  if ways(clue).size == 1 { return "{subject} must be {digits.join(" + ")}." }
  "{subject} can only use {digits[..digits.size - 1].join(", ")} and {digits[digits.size - 1]}."
}

fn ways(clue: Clue) -> [Digits] { combinations.making(clue.total, clue.run.cells.size) }

// The digits that are in some way of making the total.
fn usable(clue: Clue) -> Digits {
  var digits = Digits.empty()
  for combination in ways(clue) { digits = digits.union(combination) }

  digits
}
