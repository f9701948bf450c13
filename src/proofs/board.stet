// Why a board that shows a puzzle's cells and totals has that puzzle's fillings.
part of board

proof fn solving_is_fitting(board: Board, grid: Grid, given: [Clue], filling: Filling) {
  require shows_white_cells(board, grid), shows_totals(board, grid, given)
  require clues.belong_to(grid, given)
  claim solves(board, filling) == clues.fits(grid, given, filling)

  prove every clue in given {
    whites_after(board, corner_of(grid, clue), grid.step(clue.run.direction)) == clue.run.cells
  } by {
    run_is_read_off(board, grid, clue.run, 0)
  }

  if clues.fits(grid, given, filling) {
    prove every cell in 0..filling.size { meets_corner(board, filling, cell) }
  }
}

proof fn run_is_read_off(board: Board, grid: Grid, run: Run, from: Size) {
  require shows_white_cells(board, grid), grid.is_run(run), from < run.cells.size

  spec step = grid.step(run.direction)
  claim whites_after(board, run.cells[from] - step, step) == run.cells[from..]

  decreases run.cells.size - from

  if from + 1 < run.cells.size { run_is_read_off(board, grid, run, from + 1) }
}
