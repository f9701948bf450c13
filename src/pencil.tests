import random
import ./digits { Digit }
import ./helpers { clues_of, filling_of, fillings_by_trial, grid_of }

fn attempt(rows: [Str]) -> Attempt { work(grid_of(rows), clues_of(rows)) }

test "an easy puzzle is solved" {
  solved = attempt(["12", "35"])
  expect solved.marks == filling_of(["12", "35"]).map(digit => Digits.only(digit))
  expect solved.doubt() == 0 and solved.open_cells().is_empty() and solved.seconds > 0
}

test "where two fillings fit, both stay in pencil" {
  stuck = attempt(["12", "21"])
  expect stuck.open_cells() == [5, 6, 9, 10] and stuck.doubt() == 4
}

test "a digit with only one place goes there" {
  one_two = Digits.only(1).union(Digits.only(2))
  all = one_two.union(Digits.only(4))
  var places = [one_two, all, one_two]
  expect place(all, edit places) and places == [one_two, Digits.only(4), one_two]
}

test "no digit of any filling is ever struck out" {
  grid = grid_of(["..#", "...", "#.."])
  var rng = random.new(2), tried = 0
  while tried < 100 {
    answer: List<Digit> =
      grid.white.map(is_white => if is_white { Digit(rng.between(1, 9)) } else { 0 })
    given = clues.of_filling(grid, answer)
    if not clues.check(grid, given, answer) { continue }
    tried += 1
    marks = work(grid, given).marks
    for filling in fillings_by_trial(grid, given, 1000) {
      for cell, digit in filling { expect marks[cell].has(digit) }
    }
  }
}
