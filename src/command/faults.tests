// What's left, and what's reported, when the disk or standard output fails partway through a run.
import server/scenarios { CommandResult, main_host, run_command, start_command }
import ../main {
  Files, all_files, sample, sample_pictures, set_mode, with_tool, write_old_pictures,
}

// A run's changes to the disk are numbered from 0, and so are all its calls to the disk. No run
// gets as far as these two, so in a test's last case the disk doesn't fail.
const last_change = 15
const last_call = 120

// Runs the command with one failing change, and expects a failure to have done nothing.
fn succeeds_despite(change: Int, options: Str) -> Bool {
  before = all_files()
  main_host().edit_disk(disk => { disk.failing_changes = [change] })
  run = run_command(options)
  if change == last_change {
    expect main_host().edit_disk(disk => disk.failing_changes.size) == 1
  }

  if run.exit_code == 0 { return true }

  expect run.exit_code == 1 and run.stdout == "" and all_files() == before and change != last_change
  false
}

// Runs the command with a pipe that nobody reads as its standard output.
fn run_unread(options: Str) -> CommandResult {
  process = start_command(options)
  process.close_output()
  exit_code = process.wait_for_exit(1m) else panic("the command didn't end")
  CommandResult { exit_code, stderr: process.stderr() }
}

// Expects a run that failed to name each file that it changed, and to call no other saved.
fn expect_true_report(run: CommandResult, before: Files) {
  after = all_files()
  for name, picture in sample_pictures() {
    if run.stderr.contains("cross-sums: \"{name}\" was saved\n") {
      expect run.exit_code != 0 and after.get(name) == picture
    } else if run.exit_code != 0 and not run.stderr.contains("undo the save of \"{name}\"") {
      expect after.get(name) == before.get(name)
    }
  }
}

test "whichever change to the disk fails, both pictures are saved or neither is" with scenarios {
  (has_old_pictures, change) = (each(true, false), each(0..=last_change))
  with_tool(() => {
    if has_old_pictures { write_old_pictures() }
    if succeeds_despite(change, "{sample} --svg p.svg --key k.svg") {
      expect all_files() == sample_pictures()
    }
  })
}

test "whichever change to the disk fails, no puzzle is sent without its key" with scenarios {
  change = each(0..=last_change)
  with_tool(() => {
    write_old_pictures()
    if succeeds_despite(change, "{sample} --svg /dev/stdout --key k.svg") {
      expect all_files().get("k.svg") == sample_pictures().get("k.svg")
    }
  })
}

test "the pictures match even if one old file can't be read, and so can't be put back"
    with scenarios {
  (name, change) = (each("p.svg", "k.svg"), each(0..=last_change))
  with_tool(() => {
    write_old_pictures()
    set_mode("./{name}", 0o200)
    before = all_files()
    main_host().edit_disk(disk => { disk.failing_changes = [change] })
    run = run_command("{sample} --svg p.svg --key k.svg")
    is_saved = run.exit_code == 0 or run.stderr.contains("couldn't undo")
    expect all_files() == if is_saved { sample_pictures() } else { before }
    if change == last_change { expect run.exit_code == 0 }
  })
}

test "if the text can't be printed, the pictures stay, and both are named" with scenarios {
  with_tool(() => {
    write_old_pictures()
    run = run_unread("{sample} --key k.svg --svg p.svg")
    expect run.exit_code == 1 and all_files() == sample_pictures()
    expect run.stderr.lines() == [
      `cross-sums: "standard output": it's closed`,
      `cross-sums: "p.svg" was saved`,
      `cross-sums: "k.svg" was saved`,
    ]
  })
}

test "a picture that nobody reads leaves the other's file as it was" with scenarios {
  name = each("/dev/stdout", "/dev/fd/1")
  options = each("--svg {name} --key k.svg", "--svg p.svg --key {name}")
  with_tool(() => {
    write_old_pictures()
    before = all_files()
    expect run_unread("{sample} {options}")
      == CommandResult { exit_code: 1, stderr: "cross-sums: \"{name}\": it's closed\n" }
    expect all_files() == before
  })
}

test "whatever fails, even the undoing, every file that's left changed is named" with scenarios {
  set_time_limit(120s)
  options = each("--svg p.svg --key k.svg", "--svg /dev/stdout --key k.svg")
  (has_old_pictures, change, changes_to_next) =
    (each(true, false), each(0..=last_change), each(0..=4))
  with_tool(() => {
    if has_old_pictures { write_old_pictures() }
    before = all_files()
    main_host().edit_disk(disk => { disk.failing_changes = [change, changes_to_next] })
    expect_true_report(run_unread("{sample} {options}"), before)
  })
}

test "whichever call fails, even one that only looks, every changed file is named" with scenarios {
  set_time_limit(120s)
  call = each(0..=last_call)
  with_tool(() => {
    write_old_pictures()
    before = all_files()
    main_host().edit_disk(disk => { disk.failing_calls = [call] })
    expect_true_report(run_command("{sample} --svg p.svg --key k.svg"), before)
    if call == last_call {
      expect main_host().edit_disk(disk => disk.failing_calls.size) == 1
    }
  })
}
