import ./helpers { grid_of }

expect passes(grid_of(["..", ".."]))
expect passes(grid_of(["..#", "...", "#.."]))

test "a run of one cell is refused, across or down" {
  across = grid_of([".#..", "....", "....", "..#."])
  expect find_single(across) == across.cell_at(1, 1) and not passes(across)
  down = grid_of(["....", "#...", "...#", "...."])
  expect find_single(down) == down.cell_at(1, 1) and not passes(down)
}

test "white areas that touch only at a corner aren't connected" {
  grid = grid_of(["..##", "..##", "##..", "##.."])
  expect find_single(grid) is none and not passes(grid)
}

test "the end of a row doesn't touch the start of the next" {
  expect not passes(grid_of(["##..", "##..", "..##", "..##"]))
}

test "a flood goes up as well as down" {
  expect passes(grid_of(["..##..", "..##..", "......", "......", "..##..", "..##.."]))
}

test "a grid with no white cell is refused" { expect not passes(grid_of(["##", "##"])) }
