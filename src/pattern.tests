import ./helpers { grid_of }

test "a pattern suits its ride" {
  ride = each(Ride.all)
  var rng = random.new(each(0..5))
  grid = lay_out(ride, edit rng)
  expect grid.runs().all(run => 2 <= run.cells.size <= ride.longest_run)
  expect 64 <= 100 * grid.white_cells().size / (ride.side * ride.side) <= 76
}

test "a cell that a new block leaves alone becomes a block too" {
  grid = Grid.all_white(5)
  expect with_block(grid, grid.cell_at(1, 2))
    == grid_of(["##...", ".....", ".....", ".....", "...##"])
}

test "a block that would cut the white cells in two is refused" {
  grid = grid_of(["...###", "...###", "......", "......", "###...", "###..."])
  expect with_block(grid, grid.cell_at(3, 4)) is none
}
