import ./helpers { puzzle_of }

expect puzzle_of(["12", "35"]).clues.map(clue => clue.total) == [3, 4, 7, 8]
expect puzzle_of(["12", "21"]) fails :second_filling
expect puzzle_of(["11", "23"]) fails :bad_digits
expect puzzle_of(["1#", "#2"]) fails :bad_layout
expect puzzle_of(["12##", "35##", "##12", "##35"]) fails :bad_layout
