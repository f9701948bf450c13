// What the tests in command/ share. They run the real main on a simulated machine.
import file_details
import server/scenarios { main_host, run_command, write_file }
import ./maker { Edition }
import ./ride { Ride }

pub fn with_tool(scene: fn()) { scenarios.run(main, autostart: false, scene) }

// Each file's name and contents.
pub type Files = Map<Text, List<u8>>

pub const sample_ride: Ride = :short
pub const sample_seed = 2

// The options for the puzzle that a test uses when any would do.
pub const sample: Text = "--ride {sample_ride.name} --seed {sample_seed}"

pub fn sample_edition() -> Edition { maker.make(:standard, sample_ride, sample_seed) }

// What `{sample} --svg p.svg --key k.svg` saves.
pub fn sample_pictures() -> Files {
  edition = sample_edition()
  Map.of_pairs([
    ("p.svg", picture.puzzle(board.of(edition.puzzle), edition.caption(), :standard).into_bytes()),
    ("k.svg", picture.key(edition).into_bytes()),
  ])
}

// The fake disk may still list a file that has lost its name, under a key that begins with NUL.
pub fn all_files() -> Files {
  main_host().edit_disk(disk => disk.files.filter((name, _) => name[0] != 0))
}

pub fn write_old_pictures() {
  write_file("p.svg", "old puzzle")
  write_file("k.svg", "old key")
}

pub fn set_mode(path: Path, mode: Int) {
  main_host().run_function(() => file_details.chmod(path, mode) catch e { panic("{e}") })
}

// Expects the command to fail with these words, to print nothing and to change no file.
pub fn expect_harmless_failure(options: Str, exit_code: Int, words: Str) {
  before = all_files()
  run = run_command(options)
  expect run.exit_code == exit_code and run.stdout == "" and run.stderr.contains(words)
  expect all_files() == before
}

// Expects options that have no seed to print the same again, given the number in their caption.
pub fn expect_repeat_by_number(options: Str) {
  page = run_command(options).stdout
  number = page.lines()[1].cut(',').0.trim_prefix("No. ")
  expect run_command("{options} --seed {number}").stdout == page
}
