// An earlier puzzle's answer, as it's printed under today's puzzle.
import ./clues
import ./digits { Digit }
import ./maker { Edition }
import ./puzzle { Puzzle }

// The rows leave out the top row and left column, which only hold totals. A block is 0.
pub data Answer { seed: Int, rows: List<List<Digit>> }

pub fn of(edition: Edition) -> Answer {
  claim result.seed == edition.seed and result.shows(edition.puzzle)

  grid = edition.puzzle.grid
  rows = List.filled_by(grid.side, row => List.filled_by(grid.side, column => {
    edition.puzzle.answer[grid.cell_at(row + 1, column + 1)]
  }))

  Answer { seed: edition.seed, rows }
}

// The rows have the key's digit in each white cell, a block everywhere else, and nothing more.
pub spec fn Answer.shows(self, puzzle: Puzzle) -> Bool {
  side = puzzle.grid.side
  @rows.size == side and (every line in @rows { line.size == side }) and every row in 0..side {
    every column in 0..side {
      cell = (row + 1) * (side + 2) + column + 1
      @rows[row][column] == clues.digit_at(puzzle.answer, cell)
        and (@rows[row][column] != 0) == puzzle.grid.is_white(cell)
    }
  }
}

pub fn Answer.heading(self) -> Text { "Yesterday's answer, No. {@seed}" }

pub fn Answer.text(self) -> Text {
  var lines = "{@heading()}\n"
  for row in @rows {
    lines.add("{row.map(digit => cell_text(digit)).join(" ")}\n")
  }

  lines
}

fn cell_text(digit: Digit) -> Text {
  if digit == 0 { "#" } else { "{digit}" }
}
