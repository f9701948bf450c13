// The command: reads the options, makes a puzzle and prints it.
import cli
import io
import ./board
import ./ink
import ./level { Level }
import ./paper { Paper }
import ./picture
import ./places
import ./ride { Ride }
import ./saving { Output }

// Makes a cross sums puzzle that has exactly one filling, and prints it.
data Options {
  level: Level = :standard,  // a gentle puzzle needs no pencil marks
  ride: Ride = :regular,     // about 10, 20 or 30 minutes
  seed: Int?,                // the puzzle's number, which repeats it; random if left out
  svg: cli.File?,            // save the puzzle as an SVG picture
  key: cli.File?,            // save the answer as an SVG picture, with a good place to start
  steps: Bool,               // print a worked solution, in steps that need no pencil marks
  yesterday: Int?,           // add the answer to this number, at the same level and ride
}

Options is cli.Cli {
  level as "--level",
  ride as "--ride",
  seed as "--seed N",
  svg as "--svg FILE",
  key as "--key FILE",
  yesterday as "--yesterday N"
}

// Whether a picture would take the place of the text.
fn prints_a_picture(options: Options) -> Bool {
  is_printed(options.svg?.path()) or is_printed(options.key?.path())
}

// A path that can't be looked at isn't standard output, and is reported when it's saved.
fn is_printed(path: Path?) -> Bool {
  path is some(named) and (places.is_standard_output(named) catch _ { false })
}

// `saved` gets the names of the pictures that stay saved or sent, even if the run fails.
fn run(options: Options, edit saved: List<Text>) {
  Paper { today: edition, yesterday } =
    paper.make(options.level, options.ride, options.seed, options.yesterday)
  squares = board.of(edition.puzzle)
  var outputs = List<Output>()
  if options.svg is some(file) {
    svg = picture.puzzle(squares, edition.caption(), edition.level, yesterday)
    outputs.push(Output { name: file.text(), path: file.path(), svg })
  }

  if options.key is some(file) {
    outputs.push(Output { name: file.text(), path: file.path(), svg: picture.key(edition) })
  }

  saving.save_together(outputs) catch failure {
    saved = failure.left_saved
    fail failure.cause
  }

  saved = outputs.map(output => output.name)

  // Text after a picture would spoil it.
  if outputs.any(output => places.is_standard_output(output.path)) { return }
  var text = "Cross Sums\n{edition.caption()}\n\n{board.text(squares)}"
  if options.steps {
    grid = edition.puzzle.grid
    text.add("\n{ink.work(grid, edition.puzzle.clues).text(grid)}")
  }

  if yesterday is some(earlier) { text.add("\n{earlier.text()}") }

  io.write_stdout(text)
}

fn main() -> u8 {
  options = cli.read<Options>("cross-sums") catch e { return cli.report(e) }
  if options.steps and prints_a_picture(options) {
    return cli.report(
      cli.invalid("cross-sums", "--steps can't be printed with a picture on standard output")
    )
  }

  var saved = List<Text>()
  run(options, edit saved) catch e {
    exit_code = match e {
      paper.SameAnswer(_) =>
        cli.report(cli.invalid("cross-sums", "--yesterday would give away today's answer"))
      saving.Cause(:one_place) =>
        cli.report(cli.invalid("cross-sums", "--svg and --key name one file"))
      saving.Cause(:io_error(reason)) => io.report(1, "cross-sums: {reason}")
      io.Error(reason) => io.report(1, "cross-sums: {reason}")
    }

    for name in saved { Log.line("cross-sums: {quoted_line(name)} was saved") }
    return exit_code
  }

  0
}
