import ./helpers { filling_of, grid_of }

fn attempt(rows: [Str]) -> Puzzle { Puzzle.of(grid_of(rows), filling_of(rows)) }

expect attempt(["12", "35"]).clues.map(clue => clue.total) == [3, 4, 7, 8]
expect attempt(["12", "21"]) fails :second_filling
expect attempt(["11", "23"]) fails :bad_digits
expect attempt(["1#", "#2"]) fails :bad_layout
expect attempt(["12##", "35##", "##12", "##35"]) fails :bad_layout
