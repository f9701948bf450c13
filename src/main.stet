// The command: reads the options, makes a puzzle and prints it.
import cli
import io
import ./board
import ./maker
import ./ride { Ride }

// A seed that we choose is short enough to copy from the page.
const random_seeds = 1_000_000

// Makes a cross sums puzzle that has exactly one filling, and prints it.
data Options {
  ride: Ride = :regular,  // about 10, 20 or 30 minutes
  seed: Int?,             // the puzzle's number, which repeats it; random if left out
}

Options is cli.Cli { ride as "--ride", seed as "--seed N" }

fn run(options: Options) {
  edition = maker.make(options.ride, options.seed else Random.below(random_seeds))
  io.write_stdout("Cross Sums\n{edition.caption()}\n\n{board.text(board.of(edition.puzzle))}")
}

fn main() -> u8 {
  options = cli.read<Options>("cross-sums") catch e { return cli.report(e) }
  run(options) catch e { return io.report(1, "cross-sums: {e}") }

  0
}
