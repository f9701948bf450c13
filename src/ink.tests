import random
import ./draft { Draft }
import ./helpers { clues_of, grid_of }
import ./level { Level }
import ./maker
import ./plain_pen { Move }
import ./ride { Ride }

fn working_of(rows: [Str]) -> Working { work(grid_of(rows), clues_of(rows)) }

fn Step.as_move(self) -> Move {
  Move {
    cell: @cell,
    digit: @digit,
    across_leaves: @across.leaves.list().map(digit => Int(digit)),
    down_leaves: @down.leaves.list().map(digit => Int(digit)),
    combinations: @combinations_left(),
    lengths: @across.length + @down.length,
  }
}

fn expect_plain_steps(grid: Grid, given: [Clue], answer: [Digit]) {
  working = work(grid, given)
  expect working.steps.map(step => step.as_move()) == plain_pen.solve(grid, given)
  expect first_steps(grid, given).map(step => step.as_move()) == plain_pen.offers(grid, given, [])
  expect working.steps.all(step => step.digit == answer[step.cell])
  expect (working.steps.map(step => step.cell) + working.empty).sorted() == grid.white_cells()
}

test "each step says what its two runs leave just before it" {
  rows = ["92", "31"]
  expect working_of(rows).text(grid_of(rows)).lines() == [
    "1. Row 2, column 2: 4 across leaves 1 3; 3 down leaves 1 2; write 1.",
    "2. Row 2, column 1: 4 across leaves 3; 12 down leaves 3 4 5 7 8 9; write 3.",
    "3. Row 1, column 1: 11 across leaves 2 3 4 5 6 7 8 9; 12 down leaves 9; write 9.",
    "4. Row 1, column 2: 11 across leaves 2; 3 down leaves 2; write 2.",
    "Solved in ink.",
  ]
}

test "a step takes 9 seconds, and 3 for each combination left in its two runs" {
  expect working_of(["92", "31"]).seconds() == 4 * 9 + 3 * ((1 + 1) + (1 + 3) + (4 + 1) + (1 + 1))
}

test "where no two runs share just one digit, there's no step" {
  rows = ["12", "21"]
  expect working_of(rows).text(grid_of(rows)) == "No more steps in ink. Cells left: 4.\n"
}

test "the steps are the plain version's, whether or not the totals have one filling" (seed: u16) {
  var rng = random.new(seed)
  rows = ["..#", "...", "#.."]
  draft =
    Draft.random(:standard, grid_of(rows), edit rng) else panic("a cell has only four neighbors")
  expect_plain_steps(draft.grid, draft.clues, draft.answer)
}

test "a puzzle's steps are the plain version's, and the first is the place to start" {
  set_time_limit(120s)
  edition = maker.make(each(Level.all), each(Ride.all), each(1..=2))
  puzzle = edition.puzzle
  expect_plain_steps(puzzle.grid, puzzle.clues, puzzle.answer)
  expect work(puzzle.grid, puzzle.clues).steps[0].cell == edition.start.cell
}
