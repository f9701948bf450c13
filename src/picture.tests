import ./helpers { puzzle_of }

fn lines_of_class(svg: Str, class: Str) -> List<Text> {
  svg.lines().filter(line => line.contains("class='{class}'")).map(line => "{line}")
}

test "the puzzle has its blocks, and each total beside its run" {
  svg = puzzle(board.of(puzzle_of(["12", "35"])), "No. 1")
  expect lines_of_class(svg, "block").size == 5
  expect lines_of_class(svg, "total")
    == [
      total_label(48 + 15, 41, 4),
      total_label(96 + 15, 41, 7),
      total_label(33, 48 + 20, 3),
      total_label(33, 96 + 20, 8),
    ].map(label => "{label.text().trim()}")
}
