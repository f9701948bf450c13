// What a reader sees of a puzzle. It holds no digit of the answer, so a page that's drawn from it
// can't give one away.
import ./puzzle { Puzzle }

pub type Square = white | block(Totals)

// The totals of the runs that begin below a block and to its right.
pub data Totals { down: Int? = none, across: Int? = none }

// Rows of squares. The frame's top and left are kept, since they hold totals.
pub type Board = List<List<Square>>

pub fn of(puzzle: Puzzle) -> Board {
  grid = puzzle.grid
  var totals = List.filled(grid.size(), Totals {})
  for clue in puzzle.clues {
    corner = clue.run.cells[0] - grid.step(clue.run.direction)
    match clue.run.direction {
      :across => totals[corner].across = clue.total
      :down => totals[corner].down = clue.total
    }
  }

  List.filled_by(grid.side + 1, row => List.filled_by(grid.side + 1, column => {
    cell = grid.cell_at(row, column)
    if grid.white[cell] { Square.white } else { Square.block(totals[cell]) }
  }))
}

// Draws the board for a terminal, with each corner as down\across.
pub fn text(board: Board) -> Text {
  rule = "+" + "-----+".repeat(board.size) + "\n"
  var lines = copy rule
  for row in board {
    lines.add("|{row.map(square => square_text(square)).join("|")}|\n{rule}")
  }

  lines
}

fn square_text(square: Square) -> Text {
  match square {
    :white => "     "
    :block(Totals { down: none, across: none }) => "#####"
    :block(totals) => "{total_text(totals.down)}\\{total_text(totals.across)}"
  }
}

fn total_text(total: Int?) -> Text {
  if total is some(number) { "{number}".pad_start(2) } else { "##" }
}
