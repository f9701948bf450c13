import ./helpers { puzzle_of }
import ./start

test "the text has a heading, and then each row without the frame" {
  puzzle = puzzle_of(["97#", "851", "#32"])
  place = start.find(puzzle) else panic("there's a start")
  edition = Edition { level: :standard, ride: :short, seed: -4, puzzle, start: place }
  expect of(edition).text() == "Yesterday's answer, No. -4\n9 7 #\n8 5 1\n# 3 2\n"
}
