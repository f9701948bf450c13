import ./grid { Run }
import ./helpers { puzzle_of }
import ./plain_reader

test "two totals with one combination each make the best start" {
  // The 9 can be filled in at once too, but its totals have more combinations.
  start = find(puzzle_of(["92", "31"])) else panic("there's a start")
  expect start.cell == 10 and start.digit == 1
  expect start.explanation() == [
    "4 across in 2 cells must be 1 + 3.",
    "3 down in 2 cells must be 1 + 2.",
    "They share only the 1, so it goes where they cross.",
  ]
}

test "a total with several combinations is explained by its digits" {
  start = find(puzzle_of(["51", "92"])) else panic("there's a start")
  expect start.explanation() == [
    "6 across in 2 cells can only use 1, 2, 4 and 5.",
    "14 down in 2 cells can only use 5, 6, 8 and 9.",
    "They share only the 5, so it goes where they cross.",
  ]
}

test "the reason for any total names just the digits that can make it" {
  for length in 2..=9 {
    run = Run { direction: :down, cells: List.filled_by(length, at => at) }
    for total in 3..=45 {
      sums = plain_reader.sums(total, length, 1)
      if sums.is_empty() { continue }
      verb = if sums.size == 1 { "must be" } else { "can only use" }
      reason = describe(Clue { run, total })
      listed = reason.strip_prefix("{total} down in {length} cells {verb} ") else panic("{reason}")
      named = listed.bytes.filter(byte => byte.is_digit()).map(byte => Int(byte - '0'))
      expect named == Set.of(sums.flat_map(sum => sum)).keys().sorted()
    }
  }
}
