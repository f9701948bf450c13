// A finished puzzle. Only `Puzzle.of` can make one, and nothing else is printed.
import ./clues { Clue, Filling }
import ./grid { Grid }
import ./layout
import ./search

pub type Puzzle {
  pub readonly grid: Grid,
  pub readonly clues: List<Clue>,
  pub readonly answer: Filling,
}
  // The white cells are connected, and no run is a single cell.
  claim layout.is_legal(@grid)
  // Every run has a total.
  claim clues.belong_to(@grid, @clues)
  // In the answer, every run adds up to its total and repeats no digit.
  claim clues.fits(@grid, @clues, @answer)
  // A reader who fills the grid by the rules has the answer in the key.
  claim every filling: Filling {
    if clues.fits(@grid, @clues, filling) { filling == @answer }
  }

pub type Flaw = bad_layout | bad_digits | second_filling

// Works out the totals for this answer, and runs the complete check on them.
pub fn Puzzle.of(grid: Grid, answer: Filling) -> Puzzle {
  require answer.size == grid.size()
  claim if succeeds { result.grid == grid and result.answer == answer }
  claim if succeeds { result.clues == clues.of_filling(grid, answer) }

  if not layout.passes(grid) { fail Flaw.bad_layout }
  given = clues.of_filling(grid, answer)
  if not clues.check(grid, given, answer) { fail Flaw.bad_digits }
  if search.find_rival(grid, given, answer) is not none { fail Flaw.second_filling }
  Puzzle { grid, clues: given, answer }
}
