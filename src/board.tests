import ./helpers { puzzle_of }

test "each total is in the corner before its run" {
  expect text(of(puzzle_of(["97#", "851", "#32"]))).lines() == [
    `+-----+-----+-----+-----+`,
    `|#####|17\##|15\##|#####|`,
    `+-----+-----+-----+-----+`,
    `|##\16|     |     | 3\##|`,
    `+-----+-----+-----+-----+`,
    `|##\14|     |     |     |`,
    `+-----+-----+-----+-----+`,
    `|#####|##\ 5|     |     |`,
    `+-----+-----+-----+-----+`,
  ]
}
