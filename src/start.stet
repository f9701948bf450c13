// A good place to start: a cell that can be filled in from its two totals alone.
import ./clues { Clue, Filling }
import ./digits { Digit, Digits }
import ./ink
import ./puzzle { Puzzle }

pub data Start { cell: Size, digit: Digit, across: Clue, down: Clue }

// Whether a reader can write the digit at once, and would be right.
pub spec fn Start.is_sound(self, puzzle: Puzzle) -> Bool {
  puzzle.grid.is_white(@cell)
    and puzzle.answer[@cell] == @digit
    and puzzle.clues.has(@across)
    and puzzle.clues.has(@down)
    and @across.passes_through(@cell, :across)
    and @down.passes_through(@cell, :down)
    and forces(@across, @down, @cell, @digit)
}

// Every way to fill in just these two runs has this digit in the cell, whatever the rest hold.
spec fn forces(across: Clue, down: Clue, cell: Size, digit: Digit) -> Bool {
  every filling: Filling {
    if clues.fills_run(filling, across) and clues.fills_run(filling, down) {
      clues.digit_at(filling, cell) == digit
    }
  }
}

// The place to start is where the first step in ink is taken.
pub fn find(puzzle: Puzzle) -> Start? {
  claim if result is some(start) { start.is_sound(puzzle) }

  step = try ink.easiest(ink.first_steps(puzzle.grid, puzzle.clues))
  crossing = clues.by_cell(puzzle.grid, puzzle.clues)[step.cell]
  (across, down) = (puzzle.clues[crossing.across], puzzle.clues[crossing.down])

  prove forces(across, down, step.cell, step.digit) by { step.is_forced(crossing, puzzle.clues) }
  prove every clue in puzzle.clues { clues.fills_run(puzzle.answer, clue) } by {
    prove puzzle.grid.is_run(clue.run)
  }

  Start { cell: step.cell, digit: step.digit, across, down }
}

// Gives the reason in three short sentences.
pub fn Start.explanation(self) -> List<Text> {
  [describe(@across), describe(@down), "They share only the {@digit}, so it goes where they cross."]
}

fn describe(clue: Clue) -> Text {
  subject = "{clue.total} {clue.run.direction.name} in {clue.run.cells.size} cells"
  outlook = ink.look_at(clue, Digits.empty())
  digits = outlook.leaves.list().map(digit => "{digit}")
  if outlook.combinations_left == 1 { return "{subject} must be {digits.join(" + ")}." }
  "{subject} can only use {digits[..digits.size - 1].join(", ")} and {digits[digits.size - 1]}."
}
