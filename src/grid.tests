import ./helpers { grid_of }

test "a block brings its opposite with it" {
  var grid = Grid.all_white(3)
  grid.block_pair(grid.cell_at(1, 3))
  places = grid.white_cells().map(cell => (grid.row(cell), grid.column(cell)))
  expect places == [(1, 1), (1, 2), (2, 1), (2, 2), (2, 3), (3, 2), (3, 3)]
}

test "runs go from block to block, and don't wrap around" {
  expect grid_of(["..#", "...", "#.."]).runs() == [
    Run { direction: :across, cells: [6, 7] },
    Run { direction: :down, cells: [6, 11] },
    Run { direction: :down, cells: [7, 12, 17] },
    Run { direction: :across, cells: [11, 12, 13] },
    Run { direction: :down, cells: [13, 18] },
    Run { direction: :across, cells: [17, 18] },
  ]
}

test "a block splits a row in two" {
  runs = grid_of([".....", ".....", "..#..", ".....", "....."]).runs()
  expect runs.map(run => run.cells.size).sorted() == [2, 2, 2, 2, 5, 5, 5, 5, 5, 5, 5, 5]
}
