// How a puzzle is meant to be solved: a gentle one in ink, and a standard one with a pencil.
import ./clues { Clue }
import ./grid { Grid }
import ./ink
import ./pencil { Attempt }

pub type Level = gentle | standard

// A gentle puzzle has at least this many cells on offer as its first step.
const least_gentle_starts = 3

// How far this level's reader gets, and how long that takes.
pub fn Level.attempt(self, grid: Grid, given: [Clue]) -> Attempt {
  match self {
    :gentle => {
      working = ink.work(grid, given)
      Attempt { marks: working.possible, seconds: working.seconds() }
    }
    :standard => pencil.work(grid, given)
  }
}

pub fn Level.has_enough_starts(self, grid: Grid, given: [Clue]) -> Bool {
  self == :standard or ink.first_steps(grid, given).size >= least_gentle_starts
}
