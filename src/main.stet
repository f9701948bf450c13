// The command: reads the options, makes a puzzle, saves its pictures and prints it.
import cli
import io
import ./board
import ./level { Level }
import ./paper { Paper }
import ./picture
import ./places
import ./ride { Ride }
import ./saving { Output }

// Makes a cross sums puzzle that has exactly one filling, and prints it.
data Options {
  level: Level = :standard,  // a gentle puzzle needs no pencil marks
  ride: Ride = :regular,     // about 10, 20 or 30 minutes
  seed: Int?,                // the puzzle's number, which repeats it; random if left out
  svg: cli.File?,            // save the puzzle as an SVG picture
  key: cli.File?,            // save the answer as an SVG picture, with a good place to start
  steps: Bool,               // print a worked solution, in steps that need no pencil marks
  yesterday: Int?,           // add the answer to this number, at the same level and ride
}

Options is cli.Cli {
  level as "--level",
  ride as "--ride",
  seed as "--seed N",
  svg as "--svg FILE",
  key as "--key FILE",
  yesterday as "--yesterday N"
}

fn main() -> u8 {
  options = cli.read<Options>("cross-sums") catch e { return cli.report(e) }

  // A path that can't be looked at is let through, and is reported when it's saved.
  if options.steps and options.paths().any(path => replaces_text(path) catch _ { false }) {
    return refuse("--steps can't be printed with a picture on standard output")
  }

  issue = make(options) catch paper.SameAnswer(_) {
    return refuse("--yesterday would give away today's answer")
  }

  outputs = draw(issue, options)
  saving.save_together(outputs) catch e { return report(e.cause, e.left_saved) }
  print(issue, options) catch e {
    return report(:io_error(e), outputs.map(output => output.name))
  }

  0
}

// Where the pictures go, the puzzle's first.
fn Options.paths(self) -> List<Path> { [@svg?.path(), @key?.path()].filter_map(path => path) }

// A picture on standard output takes the place of the text, which would spoil it.
fn replaces_text(path: Path) -> Bool { places.is_standard_output(path) }

fn make(options: Options) -> Paper {
  paper.make(options.level, options.ride, options.seed, options.yesterday)
}

fn draw(issue: Paper, options: Options) -> List<Output> {
  today = issue.today
  var outputs = List<Output>()
  if options.svg is some(file) {
    svg = picture.puzzle(board.of(today.puzzle), today.caption(), today.level, issue.yesterday)
    outputs.push(Output { name: file.text(), path: file.path(), svg })
  }

  if options.key is some(file) {
    outputs.push(Output { name: file.text(), path: file.path(), svg: picture.key(today) })
  }

  outputs
}

// The paths are looked at afresh, since a file that a save has replaced isn't standard output.
fn print(issue: Paper, options: Options) {
  if options.paths().any(path => replaces_text(path)) { return }
  io.write_stdout(issue.text(options.steps))
}

fn refuse(reason: LogLine) -> u8 { cli.report(cli.invalid("cross-sums", reason)) }

// Gives the reason for a failure, and then names each picture that stays saved or was sent.
fn report(cause: saving.Cause, left_saved: [Text]) -> u8 {
  exit_code = match cause {
    :one_place => refuse("--svg and --key name one file")
    :io_error(error) => io.report(1, "cross-sums: {error}")
  }

  for name in left_saved { Log.line("cross-sums: {quoted_line(name)} was saved") }
  exit_code
}
