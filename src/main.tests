// These tests run the real main on a simulated machine.
import file_details
import server/scenarios {
  CommandResult, check_concurrent, main_host, read_file, run_command, start_command, write_file,
}
import ./answer
import ./ink
import ./maker

fn with_tool(scene: fn()) { scenarios.run(main, autostart: false, scene) }

// The fake disk may still list a file that has lost its name, under a key that begins with NUL.
fn all_files() -> Map<Text, List<u8>> {
  main_host().edit_disk(disk => disk.files.filter((name, _) => name[0] != 0))
}

fn set_mode(path: Path, mode: Int) {
  main_host().run_function(() => file_details.chmod(path, mode) catch e { panic("{e}") })
}

fn write_old_pictures() {
  write_file("p.svg", "old puzzle")
  write_file("k.svg", "old key")
}

// Expects the command to fail with these words, to print nothing and to change no file.
fn expect_harmless_failure(options: Str, exit_code: Int, words: Str) {
  before = all_files()
  run = run_command("--ride short --seed 2 {options}")
  expect run.exit_code == exit_code and run.stdout == "" and run.stderr.contains(words)
  expect all_files() == before
}

test "it prints the puzzle that the options name" with scenarios {
  with_tool(() => {
    run = run_command("--ride short --seed 7")
    squares = board.text(board.of(maker.make(:standard, :short, 7).puzzle))
    expect run.exit_code == 0 and run.stderr == ""
    expect run.stdout == "Cross Sums\nNo. 7, short ride, about 10 minutes\n\n{squares}"
  })
}

test "a puzzle with no seed can be made again from its number" with scenarios {
  with_tool(() => {
    page = run_command("--ride short").stdout
    number = page.lines()[1].cut(',').0.trim_prefix("No. ")
    expect run_command("--ride short --seed {number}").stdout == page
  })
}

test "the standard level is the default" with scenarios {
  with_tool(() => {
    run = run_command("--level standard --ride short --seed 2 --svg p.svg --key k.svg")
    expect run == run_command("--ride short --seed 2") and all_files() == new_pictures()
  })
}

test "--level gentle prints a puzzle that's solved in ink" with scenarios {
  with_tool(() => {
    run = run_command("--level gentle --ride short --seed 7 --steps")
    squares = board.text(board.of(maker.make(:gentle, :short, 7).puzzle))
    expect run.exit_code == 0 and run.stdout.contains("\n\n{squares}\n1. Row ")
    expect run.stdout.ends_with(".\nSolved in ink.\n")
  })
}

test "a gentle puzzle says so in the text and in both pictures" with scenarios {
  with_tool(() => {
    run = run_command("--level gentle --ride short --seed 7 --svg p.svg --key k.svg")
    caption = "No. 7, gentle, short ride, about 10 minutes"
    expect run.stdout.lines()[1] == caption
    for name in ["p.svg", "k.svg"] {
      svg = read_file(name) else panic("{name} wasn't saved")
      expect svg.contains(">{caption}<")
      expect svg.contains(">You need no pencil marks.<") == (name == "p.svg")
    }
  })
}

test "a wrong level is refused, and the right ones are named" with scenarios {
  with_tool(() => expect_harmless_failure("--level easy", 2, "gentle"))
}

test "a gentle puzzle with steps is saved with its key or not at all" with scenarios {
  (key, exit_code, words) =
    each(("/dev/stdout", 2, "--steps"), ("missing/k.svg", 1, "missing/k.svg"))
  with_tool(() => {
    write_old_pictures()
    expect_harmless_failure("--level gentle --steps --svg p.svg --key {key}", exit_code, words)
  })
}

test "a wrong option prints no puzzle" with scenarios {
  arguments = each("--ride forever", "--seed x", "--seed 99999999999999999999", "extra")
  with_tool(() => {
    run = run_command(arguments)
    expect run.exit_code == 2 and run.stdout == "" and run.stderr != ""
  })
}

test "--svg saves a picture of the puzzle that's printed" with scenarios {
  with_tool(() => {
    expect run_command("--ride short --seed 7 --svg p.svg") == run_command("--ride short --seed 7")
    edition = maker.make(:standard, :short, 7)
    expect read_file("p.svg")
      == picture.puzzle(board.of(edition.puzzle), edition.caption(), :standard)
  })
}

test "a picture that can't be saved is reported" with scenarios {
  option = each("--svg", "--key")
  with_tool(() => {
    run = run_command("--ride short --seed 7 {option} missing/p.svg")
    expect run.exit_code == 1 and run.stdout == "" and run.stderr.contains("no such file or folder")
  })
}

test "--key saves the answer to the puzzle that's printed" with scenarios {
  with_tool(() => {
    expect run_command("--ride short --seed 7 --key k.svg") == run_command("--ride short --seed 7")
    expect read_file("k.svg") == picture.key(maker.make(:standard, :short, 7))
  })
}

test "--steps adds the steps after an empty line, and changes nothing else" with scenarios {
  with_tool(() => {
    plain = run_command("--ride short --seed 2")
    run = run_command("--ride short --seed 2 --steps --svg p.svg --key k.svg")
    puzzle = maker.make(:standard, :short, 2).puzzle
    steps = ink.work(puzzle.grid, puzzle.clues).text(puzzle.grid)
    expect run.exit_code == 0 and run.stdout == "{plain.stdout}\n{steps}"
    expect all_files() == new_pictures()
  })
}

test "--steps is refused if a picture goes to standard output" with scenarios {
  (name, other) = (each("/dev/stdout", "/dev/fd/1"), each("p.svg", "missing/k.svg", "/dev/stdout"))
  options = each("--svg {name}", "--key {name}", "--svg {other} --key {name}")
  with_tool(() => {
    write_old_pictures()
    expect_harmless_failure("--steps {options}", 2, "--steps")
  })
}

test "--yesterday adds that number's answer last, at this level and ride" with scenarios {
  (level, steps) = (each(Level.all), each("", " --steps"))
  with_tool(() => {
    options = "--level {level.name} --ride short --seed 2{steps}"
    run = run_command("{options} --yesterday 7")
    yesterday = answer.of(maker.make(level, :short, 7))
    expect run.exit_code == 0 and run.stdout == "{run_command(options).stdout}\n{yesterday.text()}"
  })
}

test "--yesterday adds to the puzzle's picture, and leaves the key as it is" with scenarios {
  with_tool(() => {
    write_old_pictures()
    expect run_command("--ride short --seed 2 --yesterday 7 --svg p.svg --key k.svg").exit_code == 0
    today = maker.make(:standard, :short, 2)
    yesterday = answer.of(maker.make(:standard, :short, 7))
    expect read_file("p.svg")
      == picture.puzzle(board.of(today.puzzle), today.caption(), :standard, yesterday)
    expect read_file("k.svg") == picture.key(today)
  })
}

test "--yesterday needs no seed" with scenarios {
  with_tool(() => {
    page = run_command("--ride short --yesterday -7").stdout
    number = page.lines()[1].cut(',').0.trim_prefix("No. ")
    expect run_command("--ride short --yesterday -7 --seed {number}").stdout == page
  })
}

test "a wrong --yesterday is refused by name" with scenarios {
  number = each("friday", "1.5", "9223372036854775808", "")
  with_tool(() => {
    write_old_pictures()
    expect_harmless_failure("--svg p.svg --key k.svg --yesterday {number}", 2, "--yesterday")
  })
}

test "today's own answer is refused, however its number is written" with scenarios {
  (level, number) = (each(Level.all), each("2", "+02"))
  pictures = each("", " --svg p.svg --key k.svg", " --svg /dev/stdout")
  with_tool(() => {
    write_old_pictures()
    expect_harmless_failure("--level {level.name} --yesterday {number}{pictures}", 2, "--yesterday")
  })
}

test "a key that can't be saved keeps yesterday's answer back too" with scenarios {
  with_tool(() => {
    write_old_pictures()
    expect_harmless_failure("--yesterday 7 --svg p.svg --key missing/k.svg", 1, "missing/k.svg")
  })
}

test "the key never takes the puzzle's place" with scenarios {
  with_tool(() => expect_harmless_failure("--svg p.svg --key ./p.svg", 2, "name one file"))
}

test "a picture replaces a longer file of that name" with scenarios {
  option = each("--svg", "--key")
  with_tool(() => {
    write_file("old.svg", "yesterday".repeat(10_000))
    expect run_command("--ride short --seed 7 {option} old.svg").exit_code == 0
    expect run_command("--ride short --seed 7 {option} new.svg").exit_code == 0
    expect read_file("old.svg") == read_file("new.svg")
  })
}

test "two names for one file leave it as it was" with scenarios {
  with_tool(() => {
    write_old_pictures()
    expect_harmless_failure("--svg k.svg --key ./k.svg", 2, "name one file")
  })
}

test "standard output can't take both pictures, and gets neither" with scenarios {
  with_tool(
    () => expect_harmless_failure("--svg /dev/stdout --key /dev/stdout", 2, "name one file")
  )
}

test "a key that can't be saved leaves the old puzzle" with scenarios {
  with_tool(() => {
    write_old_pictures()
    expect_harmless_failure("--svg p.svg --key missing/k.svg", 1, "missing/k.svg")
  })
}

test "a key that can't be saved leaves no new puzzle" with scenarios {
  with_tool(() => {
    write_file("keys/k.svg", "old key")
    expect_harmless_failure("--svg new.svg --key keys", 1, "keys")
  })
}

test "a key that can't be saved keeps the puzzle from being sent" with scenarios {
  with_tool(
    () => expect_harmless_failure("--svg /dev/stdout --key missing/k.svg", 1, "missing/k.svg")
  )
}

fn new_pictures() -> Map<Text, List<u8>> {
  edition = maker.make(:standard, :short, 2)
  Map.of_pairs([
    ("p.svg", picture.puzzle(board.of(edition.puzzle), edition.caption(), :standard).into_bytes()),
    ("k.svg", picture.key(edition).into_bytes()),
  ])
}

test "both old pictures are replaced, and nothing else is left" with scenarios {
  with_tool(() => {
    write_old_pictures()
    run = run_command("--ride short --seed 2 --svg p.svg --key k.svg")
    expect run.exit_code == 0 and run == run_command("--ride short --seed 2")
    expect all_files() == new_pictures()
  })
}

// This is more than the number of changes that a run makes to the disk.
const last_step = 15

// Runs the command with one failing change, and expects a failure to have done nothing.
fn succeeds_despite(step: Int, options: Str) -> Bool {
  before = all_files()
  main_host().edit_disk(disk => { disk.failing_changes = [step] })
  run = run_command("--ride short --seed 2 {options}")
  if step == last_step {
    expect main_host().edit_disk(disk => disk.failing_changes.size) == 1
  }

  if run.exit_code == 0 { return true }

  expect run.exit_code == 1 and run.stdout == "" and all_files() == before and step != last_step
  false
}

test "whichever change to the disk fails, both pictures are saved or neither is" with scenarios {
  (has_old_pictures, step) = (each(true, false), each(0..=last_step))
  with_tool(() => {
    if has_old_pictures { write_old_pictures() }
    if succeeds_despite(step, "--svg p.svg --key k.svg") { expect all_files() == new_pictures() }
  })
}

test "whichever change to the disk fails, no puzzle is sent without its key" with scenarios {
  step = each(0..=last_step)
  with_tool(() => {
    write_old_pictures()
    if succeeds_despite(step, "--svg /dev/stdout --key k.svg") {
      expect all_files().get("k.svg") == new_pictures().get("k.svg")
    }
  })
}

test "the pictures match even if one old file can't be read, and so can't be put back"
    with scenarios {
  (name, step) = (each("p.svg", "k.svg"), each(0..=last_step))
  with_tool(() => {
    write_old_pictures()
    set_mode("./{name}", 0o200)
    before = all_files()
    main_host().edit_disk(disk => { disk.failing_changes = [step] })
    run = run_command("--ride short --seed 2 --svg p.svg --key k.svg")
    is_saved = run.exit_code == 0 or run.stderr.contains("couldn't undo")
    expect all_files() == if is_saved { new_pictures() } else { before }
    if step == last_step { expect run.exit_code == 0 }
  })
}

test "a disk with room for either picture, but not for both, gets neither" with scenarios {
  with_tool(() => {
    write_old_pictures()
    main_host().edit_disk(disk => { disk.free_bytes = 12_000 })
    expect_harmless_failure("--svg p.svg --key k.svg", 1, "full")
  })
}

test "a read-only file leaves the other as it was" with scenarios {
  other = each("p.svg", "new.svg", "/dev/stdout")
  options = each("--svg {other} --key k.svg", "--svg k.svg --key {other}")
  with_tool(() => {
    write_old_pictures()
    set_mode("k.svg", 0o444)
    expect_harmless_failure(options, 1, "\"k.svg\": access is denied")
  })
}

test "on a disk that ignores case, names that differ only in case are one place" with scenarios {
  options = each("--svg p.svg --key P.svg", "--svg new.svg --key NEW.svg")
  with_tool(() => {
    main_host().edit_disk(disk => { disk.ignores_case = true })
    write_old_pictures()
    expect_harmless_failure(options, 2, "name one file")
  })
}

test "a run that fails doesn't disturb one that saves at the same time" with scenarios {
  saving = "--ride short --seed 2 --svg p.svg --key k.svg"
  failing = "--ride short --seed {each(1, 2)} --svg p.svg --key missing/k.svg"
  saves_first = each(true, false)
  with_tool(() => {
    write_old_pictures()
    if saves_first { check_concurrent(saving, failing) } else { check_concurrent(failing, saving) }
  })
}

// Runs the command with a pipe that nobody reads as its standard output.
fn run_unread(options: Str) -> CommandResult {
  process = start_command("--ride short --seed 2 {options}")
  process.close_output()
  exit_code = process.wait_for_exit(1m) else panic("the command didn't end")
  CommandResult { exit_code, stderr: process.stderr() }
}

test "if the text can't be printed, the pictures stay, and both are named" with scenarios {
  with_tool(() => {
    write_old_pictures()
    run = run_unread("--key k.svg --svg p.svg")
    expect run.exit_code == 1 and all_files() == new_pictures()
    expect run.stderr.lines() == [
      `cross-sums: "standard output": it's closed`,
      `cross-sums: "p.svg" was saved`,
      `cross-sums: "k.svg" was saved`,
    ]
  })
}

test "a picture that nobody reads leaves the other's file as it was" with scenarios {
  name = each("/dev/stdout", "/dev/fd/1")
  options = each("--svg {name} --key k.svg", "--svg p.svg --key {name}")
  with_tool(() => {
    write_old_pictures()
    before = all_files()
    expect run_unread(options)
      == CommandResult { exit_code: 1, stderr: "cross-sums: \"{name}\": it's closed\n" }
    expect all_files() == before
  })
}

// Expects a run that failed to name each file that it changed, and to call no other saved.
fn expect_true_report(run: CommandResult, before: Map<Text, List<u8>>) {
  after = all_files()
  for name, picture in new_pictures() {
    if run.stderr.contains("cross-sums: \"{name}\" was saved\n") {
      expect run.exit_code != 0 and after.get(name) == picture
    } else if run.exit_code != 0 and not run.stderr.contains("undo the save of \"{name}\"") {
      expect after.get(name) == before.get(name)
    }
  }
}

test "whatever fails, even the undoing, every file that's left changed is named" with scenarios {
  set_time_limit(120s)
  options = each("--svg p.svg --key k.svg", "--svg /dev/stdout --key k.svg")
  (has_old_pictures, step, steps_to_next) = (each(true, false), each(0..=last_step), each(0..=4))
  with_tool(() => {
    if has_old_pictures { write_old_pictures() }
    before = all_files()
    main_host().edit_disk(disk => { disk.failing_changes = [step, steps_to_next] })
    expect_true_report(run_unread(options), before)
  })
}

// This is more than the number of calls that a run makes to the disk.
const last_call = 120

test "whichever call fails, even one that only looks, every changed file is named" with scenarios {
  set_time_limit(120s)
  call = each(0..=last_call)
  with_tool(() => {
    write_old_pictures()
    before = all_files()
    main_host().edit_disk(disk => { disk.failing_calls = [call] })
    expect_true_report(run_command("--ride short --seed 2 --svg p.svg --key k.svg"), before)
    if call == last_call {
      expect main_host().edit_disk(disk => disk.failing_calls.size) == 1
    }
  })
}
