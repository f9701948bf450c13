// Chooses what one day's paper prints: today's puzzle, and perhaps an earlier one's answer.
import ./answer { Answer }
import ./level { Level }
import ./maker { Edition }
import ./ride { Ride }

// A seed that we choose is short enough to copy from the page.
const random_seeds = 1_000_000

pub data Paper { today: Edition, yesterday: Answer? }

// The answer that was asked for is today's, and would give the puzzle away.
pub data SameAnswer {}

// With no seed, this draws one.
pub fn make(level: Level, ride: Ride, seed: Int?, yesterday_seed: Int?) -> Paper {
  yesterday = yesterday_seed.map(number => answer.of(maker.make(level, ride, number)))
  loop {
    today = maker.make(level, ride, seed else Random.below(random_seeds))

    // A puzzle may come round again under another number, so it's the digits that are compared.
    if yesterday?.rows != answer.of(today).rows { return Paper { today, yesterday } }
    if seed is not none { fail SameAnswer {} }
  }
}
