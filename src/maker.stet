// Makes a puzzle: lays out blocks, fills in digits, and changes both until only one filling fits.
import random { Rng }
import ./attempt { Attempt }
import ./draft { Draft }
import ./ink { Step }
import ./level { Level }
import ./pattern
import ./puzzle { Puzzle }
import ./ride { Ride }
import ./start { Start }

// After this many tries in a row that don't help, a draft is stuck, and may get a new block.
const patience = 4

// After this many tries in all, it's quicker to start again with a new pattern.
const max_tries = 400

// How many changes of a digit are compared in each try.
const digit_proposals = 16

// A puzzle, and all that's printed with it.
pub data Edition { level: Level, ride: Ride, seed: Int, puzzle: Puzzle, start: Start }

// Says how long the puzzle takes, and all that's needed to make it again.
pub fn Edition.caption(self) -> Text {
  level_word: Str = if @level == :gentle { "gentle, " } else { "" }
  "No. {@seed}, {level_word}{@ride.name} ride, about {@ride.minutes} minutes"
}

// The same level, ride and seed always give the same puzzle, also after an update. So no change may
// alter a choice that's made here, or in the layout, the drafts or either simulated reader.
pub fn make(level: Level, ride: Ride, seed: Int) -> Edition {
  claim result.start.is_sound(result.puzzle)
  claim pattern.suits(result.puzzle.grid, ride)
  claim result.level == level and result.ride == ride and result.seed == seed

  // The level's reader reaches the answer from the printed totals, in about one ride.
  claim level.attempt(result.puzzle.grid, result.puzzle.clues).ends_with(result.puzzle.answer)
  claim takes_one_ride(level.attempt(result.puzzle.grid, result.puzzle.clues), ride)

  // For a gentle puzzle, that's by steps in ink alone, and three cells are on offer as the first.
  claim if level == :gentle {
    finishes_in_ink(ink.work(result.puzzle.grid, result.puzzle.clues).steps, result.puzzle)
  }

  claim if level == :gentle {
    are_three_starts(ink.first_steps(result.puzzle.grid, result.puzzle.clues), result.puzzle)
  }

  // Each level has its own numbers, or one day's two puzzles would give away each other's digits.
  var rng = match level {
    :gentle => random.stream(seed, 1)
    :standard => random.new(seed)
  }

  loop {
    first = Draft.random(level, pattern.lay_out(ride, edit rng), edit rng) else continue
    draft = repair(first, edit rng) else continue
    if not ride.is_about(draft.attempt.seconds) { continue }
    if not level.has_enough_starts(draft.grid, draft.clues) { continue }
    puzzle = Puzzle.of(draft.grid, draft.answer) catch flaw {
      panic("a draft that was solved without guessing failed the complete check: {flaw}")
    }

    if start.find(puzzle) is some(place) {
      return Edition { level, ride, seed, puzzle, start: place }
    }
  }
}

// The simulated reader finishes, in a time that's within 15% of the ride.
spec fn takes_one_ride(attempt: Attempt, ride: Ride) -> Bool {
  ride_seconds = 60 * ride.minutes
  attempt.doubt() == 0 and 100 * (attempt.seconds - ride_seconds).abs() <= 15 * ride_seconds
}

spec fn finishes_in_ink(steps: [Step], puzzle: Puzzle) -> Bool {
  ink.finishes(steps, puzzle.grid, puzzle.clues, puzzle.answer)
}

spec fn are_three_starts(steps: [Step], puzzle: Puzzle) -> Bool {
  steps.size >= 3 and ink.are_first_steps(steps, puzzle.grid, puzzle.clues)
}

// Changes the draft near its trouble, until its level's reader could solve it without guessing.
fn repair(take first: Draft, edit rng: Rng) -> Draft? {
  claim if result is some(repaired) { pattern.still_suits((old first).grid, repaired.grid) }
  claim if result is some(repaired) {
    repaired.level == (old first).level and repaired.attempt.doubt() == 0
  }

  var draft = first, setbacks = 0
  for _ in 0..max_tries {
    doubt = draft.attempt.doubt()
    if doubt == 0 { return draft }

    // A draft that's stuck takes the best change on offer, even one that makes it worse.
    is_stuck = setbacks == patience
    changes = propose(draft, is_stuck, edit rng)
    best = changes.min_by(change => change.attempt.doubt()) else return none
    if best.attempt.doubt() <= doubt or is_stuck { draft = best }
    setbacks = if best.attempt.doubt() < doubt or is_stuck { 0 } else { setbacks + 1 }
  }

  none
}

// Tries other digits in the runs that pass through the trouble, and perhaps blocks right on it.
fn propose(draft: Draft, with_blocks: Bool, edit rng: Rng) -> List<Draft> {
  claim every change in result {
    change.level == draft.level and pattern.still_suits(draft.grid, change.grid)
  }

  trouble = draft.trouble()
  nearby = draft.near(trouble)
  var changes = List<Draft>()
  for _ in 0..digit_proposals {
    cell = nearby[rng.below(nearby.size)]
    if draft.with_other_digit(cell, edit rng) is some(change) { changes.push(change) }
  }

  if with_blocks {
    changes.append(trouble.filter_map(cell => draft.with_block(cell)))
  }

  changes
}
