// An earlier puzzle's answer, as it's printed under today's puzzle.
import ./digits { Digit }
import ./maker { Edition }

// The rows leave out the top row and left column, which only hold totals. A block is 0.
pub data Answer { seed: Int, rows: List<List<Digit>> }

pub fn of(edition: Edition) -> Answer {
  grid = edition.puzzle.grid
  rows = List.filled_by(grid.side, row => List.filled_by(grid.side, column => {
    edition.puzzle.answer[grid.cell_at(row + 1, column + 1)]
  }))

  Answer { seed: edition.seed, rows }
}

pub fn Answer.heading(self) -> Text { "Yesterday's answer, No. {@seed}" }

pub fn Answer.text(self) -> Text {
  var lines = "{@heading()}\n"
  for row in @rows {
    lines.add("{row.map(digit => cell_text(digit)).join(" ")}\n")
  }

  lines
}

fn cell_text(digit: Digit) -> Text {
  if digit == 0 { "#" } else { "{digit}" }
}
