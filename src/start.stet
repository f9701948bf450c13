// A good place to start: a cell that can be filled in from its two totals alone.
import ./clues { Clue, Filling, meets }
import ./combinations
import ./digits { Digit, Digits }
import ./puzzle { Puzzle }

pub data Start { cell: Size, digit: Digit, across: Clue, down: Clue }

// Whether a reader can write the digit at once, and would be right.
pub spec fn Start.is_sound(self, puzzle: Puzzle) -> Bool {
  puzzle.grid.is_white(@cell)
    and puzzle.answer[@cell] == @digit
    and puzzle.clues.has(@across)
    and puzzle.clues.has(@down)
    and @across.passes_through(@cell, :across)
    and @down.passes_through(@cell, :down)
    and forces(@across, @down, @cell, @digit)
}

// Every way to fill in just these two runs has this digit in the cell, whatever the rest hold.
spec fn forces(across: Clue, down: Clue, cell: Size, digit: Digit) -> Bool {
  every filling: Filling {
    if clues.fills_run(filling, across) and clues.fills_run(filling, down) {
      clues.digit_at(filling, cell) == digit
    }
  }
}

// Of the cells whose totals share just one digit, returns the easiest to spot.
pub fn find(puzzle: Puzzle) -> Start? {
  claim if result is some(start) { start.is_sound(puzzle) }

  crossings = clues.by_cell(puzzle.grid, puzzle.clues)
  starts = puzzle.grid.white_cells().filter_map(cell => {
    across = puzzle.clues[crossings[cell].across]
    down = puzzle.clues[crossings[cell].down]
    where_they_cross(cell, across, down)
  })

  prove every clue in puzzle.clues { clues.fills_run(puzzle.answer, clue) } by {
    prove puzzle.grid.is_run(clue.run)
  }

  prove every cell in puzzle.grid.white_cells() { puzzle.grid.is_white(cell) }
  prove every start in starts { start.is_sound(puzzle) }
  starts.min_by(
    start => (
      ways(start.across).size + ways(start.down).size,
      start.across.run.cells.size + start.down.run.cells.size,
    )
  )
}

fn where_they_cross(cell: Size, across: Clue, down: Clue) -> Start? {
  claim if result is some(start) and across.run.cells.has(cell) and down.run.cells.has(cell) {
    forces(across, down, cell, start.digit)
  }

  digit = try usable(across).intersection(usable(down)).single()
  Start { cell, digit, across, down }
}

// Gives the reason in three short sentences.
pub fn Start.explanation(self) -> List<Text> {
  [describe(@across), describe(@down), "They share only the {@digit}, so it goes where they cross."]
}

fn describe(clue: Clue) -> Text {
  subject = "{clue.total} {clue.run.direction.name} in {clue.run.cells.size} cells"
  digits = usable(clue).list().map(digit => "{digit}")
  if ways(clue).size == 1 { return "{subject} must be {digits.join(" + ")}." }
  "{subject} can only use {digits[..digits.size - 1].join(", ")} and {digits[digits.size - 1]}."
}

fn ways(clue: Clue) -> [Digits] { combinations.making(clue.total, clue.run.cells.size) }

// The digits that are in some way of making the total.
fn usable(clue: Clue) -> Digits {
  claim every filling: Filling {
    if clues.fills_run(filling, clue) {
      every cell in clue.run.cells { result.has(filling[cell]) }
    }
  } by {
    combinations.none_is_missed(filling, clue.run.cells, clue.total)
  }

  var digits = Digits.empty()
  for at, combination in ways(clue) {
    invariant every done in ways(clue)[..at] {
      every digit: Digit {
        if done.has(digit) { digits.has(digit) }
      }
    }

    digits = digits.union(combination)
  }

  digits
}
