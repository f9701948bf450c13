// These tests run the real main on a simulated machine.
import server/scenarios { check_concurrent, main_host, read_file, run_command, write_file }

fn with_tool(scene: fn()) { scenarios.run(main, autostart: false, scene) }

fn all_files() -> Map<Text, List<u8>> { main_host().edit_disk(disk => copy disk.files) }

fn write_old_pictures() {
  write_file("p.svg", "old puzzle")
  write_file("k.svg", "old key")
}

// Expects the command to fail with these words, to print nothing and to change no file.
fn expect_harmless_failure(options: Str, exit_code: Int, words: Str) {
  before = all_files()
  run = run_command("--ride short --seed 2 {options}")
  expect run.exit_code == exit_code and run.stdout == "" and run.stderr.contains(words)
  expect all_files() == before
}

test "it prints the puzzle that the options name" with scenarios {
  with_tool(() => {
    run = run_command("--ride short --seed 7")
    squares = board.text(board.of(maker.make(:short, 7).puzzle))
    expect run.exit_code == 0 and run.stderr == ""
    expect run.stdout == "Cross Sums\nNo. 7, short ride, about 10 minutes\n\n{squares}"
  })
}

test "a puzzle with no seed can be made again from its number" with scenarios {
  with_tool(() => {
    page = run_command("--ride short").stdout
    number = page.lines()[1].cut(',').0.trim_prefix("No. ")
    expect run_command("--ride short --seed {number}").stdout == page
  })
}

test "a wrong option prints no puzzle" with scenarios {
  arguments = each("--ride forever", "--seed x", "--seed 99999999999999999999", "extra")
  with_tool(() => {
    run = run_command(arguments)
    expect run.exit_code == 2 and run.stdout == "" and run.stderr != ""
  })
}

test "--svg saves a picture of the puzzle that's printed" with scenarios {
  with_tool(() => {
    expect run_command("--ride short --seed 7 --svg p.svg") == run_command("--ride short --seed 7")
    edition = maker.make(:short, 7)
    expect read_file("p.svg") == picture.puzzle(board.of(edition.puzzle), edition.caption())
  })
}

test "a picture that can't be saved is reported" with scenarios {
  option = each("--svg", "--key")
  with_tool(() => {
    run = run_command("--ride short --seed 7 {option} missing/p.svg")
    expect run.exit_code == 1 and run.stdout == "" and run.stderr.contains("no such file or folder")
  })
}

test "--key saves the answer to the puzzle that's printed" with scenarios {
  with_tool(() => {
    expect run_command("--ride short --seed 7 --key k.svg") == run_command("--ride short --seed 7")
    expect read_file("k.svg") == picture.key(maker.make(:short, 7))
  })
}

test "the key never takes the puzzle's place" with scenarios {
  with_tool(() => expect_harmless_failure("--svg p.svg --key ./p.svg", 2, "name one file"))
}

test "a picture replaces a longer file of that name" with scenarios {
  option = each("--svg", "--key")
  with_tool(() => {
    write_file("old.svg", "yesterday".repeat(10_000))
    expect run_command("--ride short --seed 7 {option} old.svg").exit_code == 0
    expect run_command("--ride short --seed 7 {option} new.svg").exit_code == 0
    expect read_file("old.svg") == read_file("new.svg")
  })
}

test "two names for one file leave it as it was" with scenarios {
  with_tool(() => {
    write_old_pictures()
    expect_harmless_failure("--svg k.svg --key ./k.svg", 2, "name one file")
  })
}

test "standard output can't take both pictures, and gets neither" with scenarios {
  with_tool(
    () => expect_harmless_failure("--svg /dev/stdout --key /dev/stdout", 2, "name one file")
  )
}

test "a key that can't be saved leaves the old puzzle" with scenarios {
  with_tool(() => {
    write_old_pictures()
    expect_harmless_failure("--svg p.svg --key missing/k.svg", 1, "missing/k.svg")
  })
}

test "a key that can't be saved leaves no new puzzle" with scenarios {
  with_tool(() => {
    write_file("keys/k.svg", "old key")
    expect_harmless_failure("--svg new.svg --key keys", 1, "keys")
  })
}

test "a key that can't be saved keeps the puzzle from being sent" with scenarios {
  with_tool(
    () => expect_harmless_failure("--svg /dev/stdout --key missing/k.svg", 1, "missing/k.svg")
  )
}

fn new_pictures() -> Map<Text, List<u8>> {
  edition = maker.make(:short, 2)
  Map.of_pairs([
    ("p.svg", picture.puzzle(board.of(edition.puzzle), edition.caption()).into_bytes()),
    ("k.svg", picture.key(edition).into_bytes()),
  ])
}

test "both old pictures are replaced, and nothing else is left" with scenarios {
  with_tool(() => {
    write_old_pictures()
    run = run_command("--ride short --seed 2 --svg p.svg --key k.svg")
    expect run.exit_code == 0 and run == run_command("--ride short --seed 2")
    expect all_files() == new_pictures()
  })
}

test "whichever change to the disk fails, both pictures are saved or neither is" with scenarios {
  (has_old_pictures, step) = (each(true, false), each(0..16))
  with_tool(() => {
    if has_old_pictures { write_old_pictures() }
    before = all_files()
    main_host().edit_disk(disk => { disk.failing_changes = [step] })
    run = run_command("--ride short --seed 2 --svg p.svg --key k.svg")
    if run.exit_code == 0 {
      expect all_files() == new_pictures()
    } else {
      expect run.exit_code == 1 and run.stdout == "" and all_files() == before
    }

    // The steps reach past the last change that a run makes.
    if step == 15 {
      expect main_host().edit_disk(disk => disk.failing_changes.size) == 1
    }
  })
}

test "a disk with room for either picture, but not for both, gets neither" with scenarios {
  with_tool(() => {
    write_old_pictures()
    main_host().edit_disk(disk => { disk.free_bytes = 12_000 })
    expect_harmless_failure("--svg p.svg --key k.svg", 1, "full")
  })
}

test "a file that's denied, or refuses just the last rename, leaves the other as it was"
    with scenarios {
  (is_denied, other) = (each(true, false), each("p.svg", "new.svg", "/dev/stdout"))
  options = each("--svg {other} --key k.svg", "--svg k.svg --key {other}")
  with_tool(() => {
    write_old_pictures()
    main_host()
      .edit_disk(disk => if is_denied { disk.denied = ["k.svg"] } else { disk.mount("k.svg") })
    expect_harmless_failure(options, 1, "k.svg")
  })
}

test "on a disk that ignores case, names that differ only in case are one place" with scenarios {
  options = each("--svg p.svg --key P.svg", "--svg new.svg --key NEW.svg")
  with_tool(() => {
    main_host().edit_disk(disk => { disk.ignores_case = true })
    write_old_pictures()
    expect_harmless_failure(options, 2, "name one file")
  })
}

test "a run that fails doesn't disturb one that saves at the same time" with scenarios {
  saving = "--ride short --seed 2 --svg p.svg --key k.svg"
  failing = "--ride short --seed {each(1, 2)} --svg p.svg --key missing/k.svg"
  saves_first = each(true, false)
  with_tool(() => {
    write_old_pictures()
    if saves_first { check_concurrent(saving, failing) } else { check_concurrent(failing, saving) }
  })
}
