import random
import ./digits { Digit }
import ./draft { Draft }
import ./helpers { clues_of, filling_of, fillings_by_trial, grid_of }
import ./pattern
import ./plain_reader
import ./ride { Ride }

fn attempt(rows: [Str]) -> Attempt { work(grid_of(rows), clues_of(rows)) }

test "an easy puzzle is solved" {
  solved = attempt(["12", "35"])
  expect solved.marks == filling_of(["12", "35"]).map(digit => Digits.only(digit))
  expect solved.doubt() == 0 and solved.open_cells().is_empty()
}

test "a look that helps takes 6 seconds, and 3 for each combination left and each digit written" {
  // 3 across leaves 1 or 2. Then 4 down writes two digits, 3 across one, and 7 down the last.
  expect attempt(["12", "35"]).seconds == (6 + 3) + (6 + 3 + 2 * 3) + 2 * (6 + 3 + 3)

  // After 3 down, 6 across still has two combinations. Then 14 down writes two digits, and the
  // first two runs one each.
  expect attempt(["51", "92"]).seconds == (6 + 3) + (6 + 2 * 3) + (6 + 3 + 2 * 3) + 2 * (6 + 3 + 3)

  // Three looks leave 1 or 2 in every cell. The fourth is no help, and nothing is written.
  expect attempt(["12", "21"]).seconds == 3 * (6 + 3)
}

test "a plain reader gets as far with random digits, in the same time" (ride: Ride, seed: u16) {
  var rng = random.new(seed)
  draft = Draft.random(:standard, pattern.lay_out(ride, edit rng), edit rng) else return
  worked = work(draft.grid, draft.clues)
  reading = plain_reader.solve(draft.grid, draft.clues)
  expect worked.marks.map(set => set.list().map(digit => Int(digit))) == reading.marks
  expect worked.seconds == reading.seconds
}

test "where two fillings fit, both stay in pencil" {
  stuck = attempt(["12", "21"])
  expect stuck.open_cells() == [5, 6, 9, 10] and stuck.doubt() == 4
}

test "a digit with only one place goes there" {
  one_two = Digits.only(1).union(Digits.only(2))
  all = one_two.union(Digits.only(4))
  var places = [one_two, all, one_two]
  expect place(all, edit places) and places == [one_two, Digits.only(4), one_two]
}

test "no digit of any filling is ever struck out" {
  grid = grid_of(["..#", "...", "#.."])
  var rng = random.new(2), tried = 0
  while tried < 100 {
    answer: List<Digit> =
      grid.white.map(is_white => if is_white { Digit(rng.between(1, 9)) } else { 0 })
    given = clues.of_filling(grid, answer)
    if not clues.check(grid, given, answer) { continue }
    tried += 1
    marks = work(grid, given).marks
    for filling in fillings_by_trial(grid, given, 1000) {
      for cell, digit in filling { expect marks[cell].has(digit) }
    }
  }
}
