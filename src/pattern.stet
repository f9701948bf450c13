// Lays out the blocks.
part proofs/pattern

import random { Rng }
import ./grid { Grid, Run }
import ./layout
import ./ride { Ride }

// A new pattern has at most this share of white cells, since open ones seldom have one filling.
const most_white_percent = 76

// With fewer white cells than this, a puzzle looks like a heap of blocks.
const least_white_percent = 64

const tries_per_pattern = 200

// The rules for a pattern's size and looks. Their numbers are written out, so that a change to the
// constants above can't change the rules unnoticed.
pub spec fn suits(grid: Grid, ride: Ride) -> Bool {
  grid.side == ride.side
    and has_no_line_over(grid, ride.longest_run)
    and 64 * grid.side * grid.side <= 100 * white_count(grid) < 77 * grid.side * grid.side
    and has_half_white_lines(grid)
}

// No run is longer than this, and nor is any part of one.
spec fn has_no_line_over(grid: Grid, longest: Size) -> Bool {
  every line: Run {
    if is_white_line(grid, line) { line.cells.size <= longest }
  }
}

spec fn is_white_line(grid: Grid, line: Run) -> Bool {
  (every cell in line.cells { grid.is_white(cell) }) and every i in 1..line.cells.size {
    line.cells[i] == line.cells[i - 1] + grid.step(line.direction)
  }
}

spec fn white_count(grid: Grid) -> Int { grid.white.count(is_white => is_white) }

spec fn has_half_white_lines(grid: Grid) -> Bool {
  width = grid.side + 2
  white = range_list(0, grid.size()).filter(cell => grid.is_white(cell))
  every line in 1..=grid.side {
    2 * white.count(cell => cell / width == line) >= grid.side
      and 2 * white.count(cell => cell % width == line) >= grid.side
  }
}

// Whether a change leaves the pattern right for any ride that it was right for.
pub spec fn still_suits(before: Grid, after: Grid) -> Bool {
  every ride: Ride {
    if suits(before, ride) { suits(after, ride) }
  }
}

pub fn lay_out(ride: Ride, edit rng: Rng) -> Grid {
  claim layout.is_legal(result) and suits(result, ride)

  loop {
    var grid = Grid.all_white(ride.side)
    for _ in 0..tries_per_pattern {
      cell = rng.choice(places_for_a_block(grid, ride)) else {
        if layout.passes(grid) and looks_good(grid) { return grid }
        break
      }

      if with_block(grid, cell) is some(next) { grid = next }
    }
  }
}

// Runs that are too long get cut first. The list is empty when the pattern is finished.
fn places_for_a_block(grid: Grid, ride: Ride) -> List<Size> {
  claim if result.is_empty() { has_no_line_over(grid, ride.longest_run) } by {
    short_runs_have_short_lines(grid, grid.runs(), ride.longest_run)
  }

  claim if result.is_empty() { 100 * white_count(grid) < 77 * grid.side * grid.side }

  too_long = grid.runs().filter(run => run.cells.size > ride.longest_run)
  if not too_long.is_empty() { return too_long.flat_map(run => run.cells) }
  if white_percent(grid) > most_white_percent { grid.white_cells() } else { [] }
}

// Adds a block and its opposite, and blocks any cell that's left as a run by itself. Returns none
// if that would cut the white cells in two, or spoil the pattern's looks.
pub fn with_block(grid: Grid, cell: Size) -> Grid? {
  claim if result is some(next) { layout.is_legal(next) and next.side == grid.side }
  claim if result is some(next) { still_suits(grid, next) }

  var next = grid
  next.block_pair(cell)
  while layout.find_single(next) is some(single) {
    invariant next.side == grid.side and white_count(next) <= white_count(grid)
    invariant every at in 0..next.size() {
      if next.white[at] { grid.white[at] }
    }

    next.block_pair(single)
  }

  if layout.passes(next) and looks_good(next) { next } else { none }
}

fn looks_good(grid: Grid) -> Bool {
  white_percent(grid) >= least_white_percent and fills_its_square(grid)
}

fn white_percent(grid: Grid) -> Int {
  100 * grid.white.count(is_white => is_white) / (grid.side * grid.side)
}

// Whether at least half of every row and every column is white.
fn fills_its_square(grid: Grid) -> Bool {
  claim if result { has_half_white_lines(grid) }

  cells = grid.white_cells()
  for line in 1..=grid.side {
    in_row = cells.count(cell => grid.row(cell) == line)
    in_column = cells.count(cell => grid.column(cell) == line)
    if 2 * min(in_row, in_column) < grid.side { return false }
  }

  true
}
