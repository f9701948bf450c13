// A grid with digits in it, on its way to being a puzzle. Its totals may still allow many fillings.
import random { Rng }
import ./attempt { Attempt }
import ./clues { Clue, Filling }
import ./digits { Digit, Digits }
import ./grid { Direction, Grid }
import ./ink
import ./level { Level }
import ./pattern
import ./search

pub type Draft {
  pub readonly level: Level,
  pub readonly grid: Grid,
  pub readonly answer: Filling,
  pub readonly clues: List<Clue>,
  pub readonly attempt: Attempt,
}
  // The totals and the attempt are never left over from an earlier grid or answer.
  claim @clues == clues.of_filling(@grid, @answer)
  claim @attempt == @level.attempt(@grid, @clues)
  // A reader who's left in no doubt has the answer.
  claim if clues.fits(@grid, @clues, @answer) and @attempt.doubt() == 0 {
    @attempt.ends_with(@answer)
  }
  claim if @level == :gentle and clues.fits(@grid, @clues, @answer) and @attempt.doubt() == 0 {
    ink.finishes(ink.work(@grid, @clues).steps, @grid, @clues, @answer)
  }

pub fn Draft.new(level: Level, take grid: Grid, take answer: Filling) -> Draft {
  claim result.level == level and result.grid == old grid

  given = clues.of_filling(grid, answer)
  attempt = level.attempt(grid, given)
  prove if clues.fits(grid, given, answer) and attempt.doubt() == 0 {
    attempt.ends_with(answer)
  } by {
    attempt.is_solved_without_doubt(answer)
  }

  Draft { level, grid, answer, clues: given, attempt }
}

// Fills the grid with random digits. Returns none if it comes to a cell with no digit left.
pub fn Draft.random(level: Level, grid: Grid, edit rng: Rng) -> Draft? {
  claim if result is some(draft) { draft.level == level and draft.grid == grid }

  var answer = List.filled(grid.size(), Digit(0))
  for cell in grid.white_cells() {
    answer[cell] = try rng.choice(free_digits(grid, answer, cell).list())
  }

  Draft(level, grid, answer)
}

// The cells where a second filling differs from the answer. If there's no second filling, they're
// the cells where a reader would have to guess.
//
// In a gentle draft, they're all the cells that ink leaves empty. Those include any where a second
// filling differs, and a search for one would make the maker ten times as slow.
pub fn Draft.trouble(self) -> List<Size> {
  if @level == :gentle { return @attempt.open_cells() }

  rival = search.find_rival(@grid, @clues, @answer) else return @attempt.open_cells()
  @grid.white_cells().filter(cell => rival[cell] != @answer[cell])
}

// These cells, and the others in their runs. A cell is listed once for each run that leads to it.
pub fn Draft.near(self, cells: [Size]) -> List<Size> {
  @clues
    .filter(clue => clue.run.cells.any(cell => cells.has(cell)))
    .flat_map(clue => clue.run.cells)
}

// Returns none if the cell's two runs already have every digit.
pub fn Draft.with_other_digit(self, cell: Size, edit rng: Rng) -> Draft? {
  claim if result is some(next) { next.level == @level and next.grid == @grid }

  var answer = copy @answer
  answer[cell] = try rng.choice(free_digits(@grid, @answer, cell).list())
  Draft(@level, @grid, answer)
}

// Blocks only shorten runs, so the digits that are left still don't repeat.
pub fn Draft.with_block(self, cell: Size) -> Draft? {
  claim if result is some(next) {
    next.level == @level and pattern.still_suits(@grid, next.grid)
  }

  grid = try pattern.with_block(@grid, cell)
  Draft(@level, grid, List.filled_by(grid.size(), at => if grid.white[at] {
    @answer[at]
  } else {
    0
  }))
}

// The digits that are in neither of a white cell's runs.
fn free_digits(grid: Grid, answer: [Digit], cell: Size) -> Digits {
  var free = Digits.one_to_nine()
  for direction in Direction.all {
    step = grid.step(direction)
    var at = cell
    while grid.is_white(at - step) { at -= step }
    while grid.is_white(at) {
      free = free.difference(Digits.only(answer[at]))
      at += step
    }
  }

  free
}
