// Choosing a puzzle, by its level, ride and number.
import server/scenarios { read_file, run_command }
import ../board
import ../main {
  all_files, expect_harmless_failure, expect_repeat_by_number, sample, sample_pictures, with_tool,
}
import ../maker

test "it prints the puzzle that the options name" with scenarios {
  with_tool(() => {
    run = run_command("--ride short --seed 7")
    squares = board.text(board.of(maker.make(:standard, :short, 7).puzzle))
    expect run.exit_code == 0 and run.stderr == ""
    expect run.stdout == "Cross Sums\nNo. 7, short ride, about 10 minutes\n\n{squares}"
  })
}

test "a puzzle with no seed can be made again from its number" with scenarios {
  with_tool(() => expect_repeat_by_number("--ride short"))
}

test "the standard level is the default" with scenarios {
  with_tool(() => {
    run = run_command("--level standard {sample} --svg p.svg --key k.svg")
    expect run == run_command(sample) and all_files() == sample_pictures()
  })
}

test "a gentle puzzle says so in the text and in both pictures" with scenarios {
  with_tool(() => {
    run = run_command("--level gentle --ride short --seed 7 --svg p.svg --key k.svg")
    caption = "No. 7, gentle, short ride, about 10 minutes"
    expect run.stdout.lines()[1] == caption
    for name in ["p.svg", "k.svg"] {
      svg = read_file(name) else panic("{name} wasn't saved")
      expect svg.contains(">{caption}<")
      expect svg.contains(">You need no pencil marks.<") == (name == "p.svg")
    }
  })
}

test "a wrong level is refused, and the right ones are named" with scenarios {
  with_tool(() => expect_harmless_failure("{sample} --level easy", 2, "gentle"))
}

test "a wrong option prints no puzzle" with scenarios {
  arguments = each("--ride forever", "--seed x", "--seed 99999999999999999999", "extra")
  with_tool(() => {
    run = run_command(arguments)
    expect run.exit_code == 2 and run.stdout == "" and run.stderr != ""
  })
}
