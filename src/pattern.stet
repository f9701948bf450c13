// Lays out the blocks.
import random { Rng }
import ./grid { Grid }
import ./layout
import ./ride { Ride }

// A new pattern has at most this share of white cells, since open ones seldom have one filling.
const most_white_percent = 76

// With fewer white cells than this, a puzzle looks like a heap of blocks.
const least_white_percent = 64

const tries_per_pattern = 200

pub fn lay_out(ride: Ride, edit rng: Rng) -> Grid {
  claim layout.is_legal(result) and result.side == ride.side

  loop {
    var grid = Grid.all_white(ride.side)
    for _ in 0..tries_per_pattern {
      cell = rng.choice(places_for_a_block(grid, ride)) else {
        if layout.passes(grid) { return grid }
        break
      }

      if with_block(grid, cell) is some(next) { grid = next }
    }
  }
}

// Runs that are too long get cut first. The list is empty when the pattern is finished.
fn places_for_a_block(grid: Grid, ride: Ride) -> List<Size> {
  too_long = grid.runs().filter(run => run.cells.size > ride.longest_run)
  if not too_long.is_empty() { return too_long.flat_map(run => run.cells) }
  if white_percent(grid) > most_white_percent { grid.white_cells() } else { [] }
}

// Adds a block and its opposite, and blocks any cell that's left as a run by itself. Returns none
// if that would cut the white cells in two, or spoil the pattern's looks.
pub fn with_block(grid: Grid, cell: Size) -> Grid? {
  claim if result is some(next) { layout.is_legal(next) and next.side == grid.side }

  var next = grid
  next.block_pair(cell)
  while layout.find_single(next) is some(single) { next.block_pair(single) }

  if layout.passes(next) and looks_good(next) { next } else { none }
}

fn looks_good(grid: Grid) -> Bool {
  white_percent(grid) >= least_white_percent and fills_its_square(grid)
}

fn white_percent(grid: Grid) -> Int {
  100 * grid.white.count(is_white => is_white) / (grid.side * grid.side)
}

// Whether at least half of every row and every column is white.
fn fills_its_square(grid: Grid) -> Bool {
  cells = grid.white_cells()
  for line in 1..=grid.side {
    in_row = cells.count(cell => grid.row(cell) == line)
    in_column = cells.count(cell => grid.column(cell) == line)
    if 2 * min(in_row, in_column) < grid.side { return false }
  }

  true
}
