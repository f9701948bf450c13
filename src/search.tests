import random
import ./helpers { clues_of, filling_of, fillings_by_trial, grid_of }

fn rival_of(rows: [Str]) -> Filling? { find_rival(grid_of(rows), clues_of(rows), filling_of(rows)) }

expect rival_of(["12", "35"]) is none
expect rival_of(["12", "21"]) == filling_of(["21", "12"])

test "clues that nothing fits have no rival" {
  rows = ["11", "11"]
  expect rival_of(rows) is none
}

test "a run of nine cells is searched" {
  rows = ["123456789", "234567891"] + List.filled(5, "#########") + ["123456789", "234567891"]
  expect rival_of(rows) is not none
}

test "the search agrees with trying every filling" {
  grid = grid_of(["..#", "...", "#.."])
  var rng = random.new(1), unique = 0, ambiguous = 0
  while unique < 30 or ambiguous < 30 {
    answer: Filling =
      grid.white.map(is_white => if is_white { Digit(rng.between(1, 6)) } else { 0 })
    given = clues.of_filling(grid, answer)
    if not clues.check(grid, given, answer) { continue }
    others = fillings_by_trial(grid, given, 1000).filter(filling => filling != answer)
    if find_rival(grid, given, answer) is some(rival) {
      expect others.has(rival)
      ambiguous += 1
    } else {
      expect others.is_empty()
      unique += 1
    }
  }
}
