// What --steps prints, and when it's refused.
import server/scenarios { run_command }
import ../board
import ../ink
import ../main {
  all_files, expect_harmless_failure, sample, sample_edition, sample_pictures, with_tool,
  write_old_pictures,
}
import ../maker

test "--steps adds the steps after an empty line, and changes nothing else" with scenarios {
  with_tool(() => {
    plain = run_command(sample)
    run = run_command("{sample} --steps --svg p.svg --key k.svg")
    puzzle = sample_edition().puzzle
    steps = ink.work(puzzle.grid, puzzle.clues).text(puzzle.grid)
    expect run.exit_code == 0 and run.stdout == "{plain.stdout}\n{steps}"
    expect all_files() == sample_pictures()
  })
}

test "--level gentle prints a puzzle that's solved in ink" with scenarios {
  with_tool(() => {
    run = run_command("--level gentle --ride short --seed 7 --steps")
    squares = board.text(board.of(maker.make(:gentle, :short, 7).puzzle))
    expect run.exit_code == 0 and run.stdout.contains("\n\n{squares}\n1. Row ")
    expect run.stdout.ends_with(".\nSolved in ink.\n")
  })
}

test "--steps is refused if a picture goes to standard output" with scenarios {
  (name, other) = (each("/dev/stdout", "/dev/fd/1"), each("p.svg", "missing/k.svg", "/dev/stdout"))
  options = each("--svg {name}", "--key {name}", "--svg {other} --key {name}")
  with_tool(() => {
    write_old_pictures()
    expect_harmless_failure("{sample} --steps {options}", 2, "--steps")
  })
}

test "a gentle puzzle with steps is saved with its key or not at all" with scenarios {
  (key, exit_code, words) =
    each(("/dev/stdout", 2, "--steps"), ("missing/k.svg", 1, "missing/k.svg"))
  with_tool(() => {
    write_old_pictures()
    options = "{sample} --level gentle --steps --svg p.svg --key {key}"
    expect_harmless_failure(options, exit_code, words)
  })
}
