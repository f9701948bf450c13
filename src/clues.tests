import ./helpers { clues_of, filling_of, grid_of }

// Whether the second picture fits the totals of the first.
fn accepts(rows: [Str], attempt: [Str]) -> Bool {
  check(grid_of(rows), clues_of(rows), filling_of(attempt))
}

expect clues_of(["12#", "359", "#78"]).map(clue => clue.total) == [3, 4, 14, 17, 17, 15]

test "any filling with the same totals fits" {
  expect accepts(["12", "21"], ["12", "21"]) and accepts(["12", "21"], ["21", "12"])
}

test "a wrong total doesn't fit, across or down" {
  expect not accepts(["12", "34"], ["14", "32"]) and not accepts(["12", "34"], ["21", "34"])
}

test "a repeated digit doesn't fit, though the totals are right" {
  expect not accepts(["13", "52"], ["22", "43"]) and not accepts(["15", "32"], ["24", "23"])
}

test "an empty white cell doesn't fit, though the totals are right" {
  expect not accepts(["12", "45"], ["03", "54"])
}
