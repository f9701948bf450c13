// How a puzzle is meant to be solved: a gentle one in ink, and a standard one with a pencil.
import ./attempt { Attempt }
import ./clues { Clue, Filling }
import ./digits { Digits }
import ./grid { Grid }
import ./ink
import ./pencil

pub type Level = gentle | standard

// A gentle puzzle has at least this many cells on offer as its first step.
const least_gentle_starts = 3

// How far this level's reader gets, and how long that takes.
pub fn Level.attempt(self, grid: Grid, given: [Clue]) -> Attempt {
  claim if self == :standard { result == pencil.work(grid, given) }
  claim if self == :gentle { result.seconds == ink.work(grid, given).seconds() }
  claim every filling: Filling {
    if clues.belong_to(grid, given) and clues.fits(grid, given, filling) {
      digits.allows(result.marks, filling)
    }
  }

  // A pen only ends with the answer if its steps have written all of it.
  claim every answer: Filling {
    if self == :gentle
        and clues.belong_to(grid, given)
        and clues.fits(grid, given, answer)
        and result.ends_with(answer) {
      ink.finishes(ink.work(grid, given).steps, grid, given, answer)
    }
  }

  match self {
    :gentle => {
      working = ink.work(grid, given)

      // A cell that's still empty isn't down to one mark, so it doesn't show the answer's digit.
      prove if working.empty.first() is some(cell) { working.marks[cell].single() is none }

      Attempt { marks: working.marks, seconds: working.seconds() }
    }
    :standard => pencil.work(grid, given)
  }
}

pub fn Level.has_enough_starts(self, grid: Grid, given: [Clue]) -> Bool {
  self == :standard or ink.first_steps(grid, given).size >= least_gentle_starts
}
