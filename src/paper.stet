// Chooses what one day's paper prints: today's puzzle, and perhaps an earlier one's answer.
import ./answer { Answer }
import ./board
import ./ink
import ./level { Level }
import ./maker { Edition }
import ./ride { Ride }

// A seed that we choose is short enough to copy from the page.
const random_seeds = 1_000_000

pub data Paper { today: Edition, yesterday: Answer? }

// The answer that was asked for is today's, and would give the puzzle away.
pub data SameAnswer {}

// With no seed, this draws one.
pub fn make(level: Level, ride: Ride, seed: Int?, yesterday_seed: Int?) -> Paper {
  // Today's puzzle is the one that its number gives by itself.
  claim if succeeds {
    result.today == maker.make(level, ride, seed else result.today.seed)
  }

  // There's an answer just when one is asked for, and it's the one in that number's key.
  claim if succeeds { result.yesterday?.seed == yesterday_seed }
  claim if succeeds and result.yesterday is some(earlier) {
    earlier.shows(maker.make(level, ride, earlier.seed).puzzle)
  }

  // It's never today's answer, and nothing else is refused.
  claim if succeeds and result.yesterday is some(earlier) { not earlier.shows(result.today.puzzle) }
  claim if fails {
    seed is some(number)
      and yesterday_seed is some(earlier)
      and answer.of(maker.make(level, ride, earlier)).shows(maker.make(level, ride, number).puzzle)
  }

  yesterday = yesterday_seed.map(number => answer.of(maker.make(level, ride, number)))
  loop {
    today = maker.make(level, ride, seed else Random.below(random_seeds))

    // A puzzle may come round again under another number, so it's the digits that are compared.
    if yesterday?.rows != answer.of(today).rows { return Paper { today, yesterday } }
    if seed is not none { fail SameAnswer {} }
  }
}

// Today's puzzle, then its steps in ink if they're wanted, and then any earlier answer.
pub fn Paper.text(self, with_steps: Bool) -> Text {
  puzzle = @today.puzzle
  var text = "Cross Sums\n{@today.caption()}\n\n{board.text(board.of(puzzle))}"
  if with_steps {
    text.add("\n{ink.work(puzzle.grid, puzzle.clues).text(puzzle.grid)}")
  }

  if @yesterday is some(earlier) { text.add("\n{earlier.text()}") }
  text
}
