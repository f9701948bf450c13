// The command: reads the options, makes a puzzle and prints it.
import cli
import io
import ./board
import ./maker
import ./picture
import ./ride { Ride }

// A seed that we choose is short enough to copy from the page.
const random_seeds = 1_000_000

// Makes a cross sums puzzle that has exactly one filling, and prints it.
data Options {
  ride: Ride = :regular,  // about 10, 20 or 30 minutes
  seed: Int?,             // the puzzle's number, which repeats it; random if left out
  svg: cli.File?,         // save the puzzle as an SVG picture
}

Options is cli.Cli { ride as "--ride", seed as "--seed N", svg as "--svg FILE" }

fn run(options: Options) {
  edition = maker.make(options.ride, options.seed else Random.below(random_seeds))
  squares = board.of(edition.puzzle)
  if options.svg is some(file) {
    io.save(file.path(), picture.puzzle(squares, edition.caption()))
  }

  io.write_stdout("Cross Sums\n{edition.caption()}\n\n{board.text(squares)}")
}

fn main() -> u8 {
  options = cli.read<Options>("cross-sums") catch e { return cli.report(e) }
  run(options) catch e { return io.report(1, "cross-sums: {e}") }

  0
}
