// The rules for the shape of a puzzle: its white cells are connected, and no run is a single cell.
import ./grid { Grid }

pub spec fn is_legal(grid: Grid) -> Bool { has_no_single_runs(grid) and is_connected(grid) }

// Every white cell has a white neighbor in its row, and one in its column.
pub spec fn has_no_single_runs(grid: Grid) -> Bool {
  width = grid.side + 2
  every cell in 0..grid.size() {
    if grid.is_white(cell) {
      (grid.is_white(cell - 1) or grid.is_white(cell + 1))
        and (grid.is_white(cell - width) or grid.is_white(cell + width))
    }
  }
}

// The white cells can't be split into two groups that don't touch.
pub spec fn is_connected(grid: Grid) -> Bool {
  every group: Set<Int> {
    if keeps_neighbors_together(grid, group) {
      every a in 0..grid.size() {
        every b in 0..grid.size() {
          if grid.is_white(a) and grid.is_white(b) { group.has(a) == group.has(b) }
        }
      }
    }
  }
}

spec fn keeps_neighbors_together(grid: Grid, group: Set<Int>) -> Bool {
  every a in 0..grid.size() {
    every b in 0..grid.size() {
      if are_white_neighbors(grid, a, b) { group.has(a) == group.has(b) }
    }
  }
}

spec fn are_white_neighbors(grid: Grid, a: Int, b: Int) -> Bool {
  grid.is_white(a) and grid.is_white(b) and ((a - b).abs() == 1 or (a - b).abs() == grid.side + 2)
}

pub fn passes(grid: Grid) -> Bool {
  claim if result { is_legal(grid) }

  find_single(grid) is none and floods(grid)
}

// Finds a cell that's a run by itself.
pub fn find_single(grid: Grid) -> Size? {
  claim (result is none) == has_no_single_runs(grid)

  for cell in 0..grid.size() {
    if is_alone(grid, cell, grid.step(:across)) or is_alone(grid, cell, grid.step(:down)) {
      return cell
    }
  }

  none
}

fn is_alone(grid: Grid, cell: Size, step: Size) -> Bool {
  grid.is_white(cell) and not grid.is_white(cell - step) and not grid.is_white(cell + step)
}

// Whether a flood from the first white cell reaches all the others.
fn floods(grid: Grid) -> Bool {
  claim if result { is_connected(grid) }

  first = grid.white.find(true) else return false
  var reached = List.filled(grid.size(), false), is_spreading = true
  reached[first] = true
  while is_spreading {
    invariant reached.size == grid.size() and all_joined_to(grid, reached, first)

    is_spreading = false
    for cell in 0..grid.size() {
      if grid.is_white(cell)
          and not reached[cell]
          and reached_neighbor(grid, reached, cell) is not none {
        reached[cell] = true
        is_spreading = true
      }
    }
  }

  reached == grid.white
}

fn reached_neighbor(grid: Grid, reached: [Bool], cell: Size) -> Int? {
  require reached.size == grid.size() and grid.is_white(cell)
  claim if result is some(neighbor) {
    are_white_neighbors(grid, cell, neighbor) and reached[neighbor]
  }

  down = grid.step(:down)
  for neighbor in [cell - down, cell - 1, cell + 1, cell + down] {
    if grid.is_white(neighbor) and reached[neighbor] { return neighbor }
  }

  none
}

spec fn all_joined_to(grid: Grid, reached: [Bool], first: Int) -> Bool {
  every group: Set<Int> {
    if keeps_neighbors_together(grid, group) {
      every cell, is_reached in reached {
        if is_reached { group.has(cell) == group.has(first) }
      }
    }
  }
}
