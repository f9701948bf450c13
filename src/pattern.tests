import ./helpers { grid_of }

test "a pattern suits its ride" {
  ride = each(Ride.all)
  var rng = random.new(each(0..5))
  grid = lay_out(ride, edit rng)
  expect grid.runs().all(run => 2 <= run.cells.size <= ride.longest_run)
  expect 64 <= 100 * grid.white_cells().size / (ride.side * ride.side) <= 76
}

test "a cell that a new block leaves alone becomes a block too" {
  grid = Grid.all_white(5)
  expect with_block(grid, grid.cell_at(1, 2))
    == grid_of(["##...", ".....", ".....", ".....", "...##"])
}

test "a block that would cut the white cells in two is refused" {
  grid = grid_of(["...###", "...###", "......", "......", "###...", "###..."])
  expect with_block(grid, grid.cell_at(3, 4)) is none
}

test "half of a row or a column has to stay white, and half is enough" {
  rows = grid_of(["##....", "......", "......", "......", "......", "....##"])
  half_a_row = with_block(rows, rows.cell_at(1, 3)) else panic("3 of 6 cells are white")
  expect with_block(half_a_row, rows.cell_at(1, 4)) is none

  columns = grid_of(["#.....", "#.....", "......", "......", ".....#", ".....#"])
  half_a_column = with_block(columns, columns.cell_at(3, 1)) else panic("3 of 6 cells are white")
  expect with_block(half_a_column, columns.cell_at(4, 1)) is none
}

test "a block that would leave too few white cells is refused" {
  grid = grid_of(["###....", "###....", "##.....", ".......", ".....##", "....###", "....###"])
  fullest = with_block(grid, grid.cell_at(4, 4)) else panic("32 of 49 cells is 65%")
  expect fullest.white_cells().size == 32

  // This would leave 31, or 63%, and has no other fault.
  var too_full = copy grid
  too_full.block_pair(grid.cell_at(3, 3))
  expect layout.passes(too_full) and fills_its_square(too_full)
  expect with_block(grid, grid.cell_at(3, 3)) is none
}
