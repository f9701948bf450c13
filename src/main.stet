// The command: reads the options, makes a puzzle and prints it.
import cli
import io
import ./board
import ./maker
import ./picture
import ./places
import ./ride { Ride }

// A seed that we choose is short enough to copy from the page.
const random_seeds = 1_000_000

// Makes a cross sums puzzle that has exactly one filling, and prints it.
data Options {
  ride: Ride = :regular,  // about 10, 20 or 30 minutes
  seed: Int?,             // the puzzle's number, which repeats it; random if left out
  svg: cli.File?,         // save the puzzle as an SVG picture
  key: cli.File?,         // save the answer as an SVG picture, with a good place to start
}

Options is cli.Cli {
  ride as "--ride", seed as "--seed N", svg as "--svg FILE", key as "--key FILE"
}

// The path may be a pipe.
fn save(path: Path, svg: Str) { io.save_or_print(path, add => add(svg)) }

fn is_standard_output(output: Path?) -> Bool {
  output is some(path) and io.is_same_file(path, "/dev/stdout")
}

fn refuse_one_place(options: Options) {
  if options.svg is some(svg)
      and options.key is some(key)
      and places.are_same(svg.path(), key.path()) {
    fail cli.invalid("cross-sums", "--svg and --key name one file")
  }
}

fn run(options: Options) {
  refuse_one_place(options)
  edition = maker.make(options.ride, options.seed else Random.below(random_seeds))
  squares = board.of(edition.puzzle)
  if options.svg is some(file) {
    save(file.path(), picture.puzzle(squares, edition.caption()))
  }

  if options.key is some(file) {
    // A disk that ignores case only shows that two names are one when the file exists.
    refuse_one_place(options)
    save(file.path(), picture.key(edition))
  }

  // Text after a picture would spoil it.
  if is_standard_output(options.svg?.path()) or is_standard_output(options.key?.path()) { return }
  io.write_stdout("Cross Sums\n{edition.caption()}\n\n{board.text(squares)}")
}

fn main() -> u8 {
  options = cli.read<Options>("cross-sums") catch e { return cli.report(e) }
  run(options) catch e {
    return match e {
      cli.Error(mistake) => cli.report(mistake)
      io.Error(reason) => io.report(1, "cross-sums: {reason}")
    }
  }

  0
}
