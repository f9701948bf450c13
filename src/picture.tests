import ./helpers { puzzle_of }
import ./start

fn lines_of_class(svg: Str, class: Str) -> List<Text> {
  svg.lines().filter(line => line.contains("class='{class}'")).map(line => "{line}")
}

test "the puzzle has its blocks, and each total beside its run" {
  svg = puzzle(board.of(puzzle_of(["12", "35"])), "No. 1", :standard)
  expect lines_of_class(svg, "block").size == 5
  expect lines_of_class(svg, "digit").is_empty() and lines_of_class(svg, "start").is_empty()
  expect lines_of_class(svg, "total")
    == [
      total_label(48 + 15, 41, 4),
      total_label(96 + 15, 41, 7),
      total_label(33, 48 + 20, 3),
      total_label(33, 96 + 20, 8),
    ].map(label => "{label.text().trim()}")
}

test "the key has the same totals, every digit, and a ring on the place to start" {
  solved = puzzle_of(["92", "31"])
  place = start.find(solved) else panic("there's a start")
  svg = key(Edition { level: :standard, ride: :short, seed: 1, puzzle: solved, start: place })
  expect lines_of_class(svg, "total")
    == lines_of_class(puzzle(board.of(solved), "", :standard), "total")
  expect lines_of_class(svg, "digit") == [
    "<text class='digit' x='72' y='81' font-size='26'>9</text>",
    "<text class='digit' x='120' y='81' font-size='26'>2</text>",
    "<text class='digit' x='72' y='129' font-size='26'>3</text>",
    "<text class='digit' x='120' y='129' font-size='26'>1</text>",
  ]
  expect lines_of_class(svg, "start").size == 1 and svg.contains("cx='120' cy='120'")
  expect svg.contains("They share only the 1")
}

test "yesterday's answer has half-size cells, and no totals of its own" {
  squares = board.of(puzzle_of(["12", "35"]))
  svg = puzzle(squares, "No. 2", :standard, Answer { seed: 1, rows: [[9, 0], [7, 4]] })
  expect lines_of_class(svg, "small-digit") == [
    "<text class='small-digit' x='12' y='18' font-size='16'>9</text>",
    "<text class='small-digit' x='12' y='42' font-size='16'>7</text>",
    "<text class='small-digit' x='36' y='42' font-size='16'>4</text>",
  ]
  expect lines_of_class(svg, "small-block")
    == ["<rect class='small-block' x='24' y='0' width='24' height='24' fill='#555'/>"]
  expect lines_of_class(svg, "total")
    == lines_of_class(puzzle(squares, "No. 2", :standard), "total")
}
