// Saving the pictures, together or not at all. faults.tests has the saves that fail partway.
import server/scenarios { check_concurrent, main_host, read_file, run_command, write_file }
import ../main {
  all_files, expect_harmless_failure, sample, sample_pictures, sample_ride, sample_seed, set_mode,
  with_tool, write_old_pictures,
}

test "--svg saves the puzzle that's printed, and --key its answer" with scenarios {
  (option, name) = each(("--svg", "p.svg"), ("--key", "k.svg"))
  with_tool(() => {
    expect run_command("{sample} {option} {name}") == run_command(sample)
    expect all_files() == sample_pictures().filter((saved, _) => saved == name)
  })
}

test "a picture replaces a longer file of that name" with scenarios {
  option = each("--svg", "--key")
  with_tool(() => {
    write_file("old.svg", "yesterday".repeat(10_000))
    expect run_command("{sample} {option} old.svg").exit_code == 0
    expect run_command("{sample} {option} new.svg").exit_code == 0
    expect read_file("old.svg") == read_file("new.svg")
  })
}

test "both old pictures are replaced, and nothing else is left" with scenarios {
  with_tool(() => {
    write_old_pictures()
    run = run_command("{sample} --svg p.svg --key k.svg")
    expect run.exit_code == 0 and run == run_command(sample)
    expect all_files() == sample_pictures()
  })
}

test "one place can't take both pictures, and gets neither" with scenarios {
  (svg, key) = each(("p.svg", "./p.svg"), ("k.svg", "./k.svg"), ("/dev/stdout", "/dev/stdout"))
  has_old_pictures = each(true, false)
  with_tool(() => {
    if has_old_pictures { write_old_pictures() }
    expect_harmless_failure("{sample} --svg {svg} --key {key}", 2, "name one file")
  })
}

test "on a disk that ignores case, names that differ only in case are one place" with scenarios {
  options = each("--svg p.svg --key P.svg", "--svg new.svg --key NEW.svg")
  with_tool(() => {
    main_host().edit_disk(disk => { disk.ignores_case = true })
    write_old_pictures()
    expect_harmless_failure("{sample} {options}", 2, "name one file")
  })
}

test "a picture that can't be saved is reported" with scenarios {
  option = each("--svg", "--key")
  with_tool(() => {
    run = run_command("{sample} {option} missing/p.svg")
    expect run.exit_code == 1 and run.stdout == "" and run.stderr.contains("no such file or folder")
  })
}

test "if the key can't be saved, no puzzle is replaced, created or sent" with scenarios {
  (svg, key) = (each("p.svg", "new.svg", "/dev/stdout"), each("missing/k.svg", "keys"))
  with_tool(() => {
    write_old_pictures()
    write_file("keys/k.svg", "old key")
    expect_harmless_failure("{sample} --svg {svg} --key {key}", 1, key)
  })
}

test "a read-only file leaves the other as it was" with scenarios {
  other = each("p.svg", "new.svg", "/dev/stdout")
  options = each("--svg {other} --key k.svg", "--svg k.svg --key {other}")
  with_tool(() => {
    write_old_pictures()
    set_mode("k.svg", 0o444)
    expect_harmless_failure("{sample} {options}", 1, "\"k.svg\": access is denied")
  })
}

test "a disk with room for either picture, but not for both, gets neither" with scenarios {
  with_tool(() => {
    write_old_pictures()
    main_host().edit_disk(disk => { disk.free_bytes = 12_000 })
    expect_harmless_failure("{sample} --svg p.svg --key k.svg", 1, "full")
  })
}

test "a run that fails doesn't disturb one that saves at the same time" with scenarios {
  seed = each(sample_seed - 1, sample_seed)
  saving = "{sample} --svg p.svg --key k.svg"
  failing = "--ride {sample_ride.name} --seed {seed} --svg p.svg --key missing/k.svg"
  saves_first = each(true, false)
  with_tool(() => {
    write_old_pictures()
    if saves_first { check_concurrent(saving, failing) } else { check_concurrent(failing, saving) }
  })
}
