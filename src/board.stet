// What a reader sees of a puzzle. It holds no digit of the answer, so a page that's drawn from it
// can't give one away.
part proofs/board

import ./clues { Clue, Filling }
import ./digits { Digit }
import ./grid { Direction, Grid, Run }
import ./puzzle { Puzzle }

pub type Square = white | block(Totals)

// The totals of the runs that begin below a block and to its right.
pub data Totals { down: Int? = none, across: Int? = none }

// Rows of squares. The frame's top and left are kept, since they hold totals.
pub type Board = List<List<Square>>

pub fn of(puzzle: Puzzle) -> Board {
  claim shows_white_cells(result, puzzle.grid)
  claim shows_totals(result, puzzle.grid, puzzle.clues)

  // A reader who sees only the board can solve it, and only with the answer in the key.
  claim every filling: Filling { solves(result, filling) == (filling == puzzle.answer) } by {
    solving_is_fitting(result, puzzle.grid, puzzle.clues, filling)
  }

  grid = puzzle.grid
  totals = totals_by_cell(puzzle)
  List.filled_by(grid.side + 1, row => List.filled_by(grid.side + 1, column => {
    cell = grid.cell_at(row, column)
    if grid.white[cell] { Square.white } else { Square.block(totals[cell]) }
  }))
}

fn totals_by_cell(puzzle: Puzzle) -> List<Totals> {
  claim result.size == puzzle.grid.size()
  claim every clue in puzzle.clues {
    result[corner_of(puzzle.grid, clue)].toward(clue.run.direction) == clue.total
  }

  claim every cell in 0..result.size { are_given(result[cell], cell, puzzle.grid, puzzle.clues) }

  grid = puzzle.grid
  prove every clue in puzzle.clues {
    grid.is_run(clue.run) and 0 <= corner_of(grid, clue) < grid.size()
  }

  // A total is never written over by a different one.
  prove every a in puzzle.clues {
    every b in puzzle.clues {
      if a.run.direction == b.run.direction and a.run.cells[0] == b.run.cells[0] {
        a.total == b.total
      }
    }
  } by {
    grid.one_run_starts_here(a.run, b.run)
  }

  var totals = List.filled(grid.size(), Totals {})
  for index, clue in puzzle.clues {
    invariant every done in puzzle.clues[..index] {
      totals[corner_of(grid, done)].toward(done.run.direction) == done.total
    }

    invariant every cell in 0..totals.size { are_given(totals[cell], cell, grid, puzzle.clues) }

    corner = clue.run.cells[0] - grid.step(clue.run.direction)
    match clue.run.direction {
      :across => totals[corner].across = clue.total
      :down => totals[corner].down = clue.total
    }
  }

  totals
}

// The rules of the game, as a reader applies them to the board.
spec fn solves(board: Board, filling: [Digit]) -> Bool {
  width = board.size + 1
  filling.size == width * width
    and (every cell, digit in filling { (square_at(board, cell) is :white) == (digit != 0) })
    and every cell in 0..filling.size { meets_corner(board, filling, cell) }
}

spec fn meets_corner(board: Board, filling: [Digit], corner: Int) -> Bool {
  totals = totals_at(board, corner)
  (if totals.across is some(total) { clues.meets(filling, whites_after(board, corner, 1), total) })
    and if totals.down is some(total) {
      clues.meets(filling, whites_after(board, corner, board.size + 1), total)
    }
}

// The white squares that follow this one, up to the next block.
spec fn whites_after(board: Board, cell: Int, step: Int) -> [Size] {
  decreases Size.largest() - cell

  next = Size.of(cell + step) else return []
  if step > 0 and square_at(board, next) is :white {
    [next] + whites_after(board, next, step)
  } else {
    []
  }
}

// The board is square, and its white squares are just the grid's white cells.
spec fn shows_white_cells(board: Board, grid: Grid) -> Bool {
  board.size == grid.side + 1
    and (every row in board { row.size == board.size })
    and every cell in 0..grid.size() { (square_at(board, cell) is :white) == grid.white[cell] }
}

// Each run's total is in the corner before that run, and the board has no other number.
spec fn shows_totals(board: Board, grid: Grid, given: [Clue]) -> Bool {
  (every clue in given {
    totals_at(board, corner_of(grid, clue)).toward(clue.run.direction) == clue.total
  }) and every cell in 0..grid.size() { are_given(totals_at(board, cell), cell, grid, given) }
}

// Whether each of these totals belongs to a run that begins right after the cell.
spec fn are_given(totals: Totals, cell: Int, grid: Grid, given: [Clue]) -> Bool {
  every direction: Direction {
    if totals.toward(direction) is some(total) {
      any clue in given {
        clue.run.direction == direction and corner_of(grid, clue) == cell and clue.total == total
      }
    }
  }
}

spec fn corner_of(grid: Grid, clue: Clue) -> Int {
  (clue.run.cells.first() else 0) - grid.step(clue.run.direction)
}

// Numbers the squares as the grid does its cells. Beyond the board's edges are empty blocks.
spec fn square_at(board: Board, cell: Int) -> Square {
  width = board.size + 1
  board.get(cell / width)?.get(cell % width) else :block(Totals {})
}

spec fn totals_at(board: Board, cell: Int) -> Totals {
  if square_at(board, cell) is :block(totals) { totals } else { Totals {} }
}

spec fn Totals.toward(self, direction: Direction) -> Int? {
  match direction {
    :across => @across
    :down => @down
  }
}

// Draws the board for a terminal, with each corner as down\across.
pub fn text(board: Board) -> Text {
  rule = "+" + "-----+".repeat(board.size) + "\n"
  var lines = copy rule
  for row in board {
    lines.add("|{row.map(square => square_text(square)).join("|")}|\n{rule}")
  }

  lines
}

fn square_text(square: Square) -> Text {
  match square {
    :white => "     "
    :block(Totals { down: none, across: none }) => "#####"
    :block(totals) => "{total_text(totals.down)}\\{total_text(totals.across)}"
  }
}

fn total_text(total: Int?) -> Text {
  if total is some(number) { "{number}".pad_start(2) } else { "##" }
}
