// What --yesterday adds, and when it's refused.
import server/scenarios { read_file, run_command }
import ../answer
import ../board
import ../level { Level }
import ../main {
  expect_harmless_failure, expect_repeat_by_number, sample, sample_edition, sample_ride,
  sample_seed, with_tool, write_old_pictures,
}
import ../maker
import ../picture

test "--yesterday adds that number's answer last, at this level and ride" with scenarios {
  (level, steps) = (each(Level.all), each("", " --steps"))
  with_tool(() => {
    options = "--level {level.name} {sample}{steps}"
    run = run_command("{options} --yesterday 7")
    yesterday = answer.of(maker.make(level, sample_ride, 7))
    expect run.exit_code == 0 and run.stdout == "{run_command(options).stdout}\n{yesterday.text()}"
  })
}

test "--yesterday adds to the puzzle's picture, and leaves the key as it is" with scenarios {
  with_tool(() => {
    write_old_pictures()
    expect run_command("{sample} --yesterday 7 --svg p.svg --key k.svg").exit_code == 0
    today = sample_edition()
    yesterday = answer.of(maker.make(:standard, sample_ride, 7))
    expect read_file("p.svg")
      == picture.puzzle(board.of(today.puzzle), today.caption(), :standard, yesterday)
    expect read_file("k.svg") == picture.key(today)
  })
}

test "--yesterday needs no seed" with scenarios {
  with_tool(() => expect_repeat_by_number("--ride short --yesterday -7"))
}

test "a wrong --yesterday is refused by name" with scenarios {
  number = each("friday", "1.5", "9223372036854775808", "")
  with_tool(() => {
    write_old_pictures()
    options = "{sample} --svg p.svg --key k.svg --yesterday {number}"
    expect_harmless_failure(options, 2, "--yesterday")
  })
}

test "today's own answer is refused, however its number is written" with scenarios {
  (level, number) = (each(Level.all), each("{sample_seed}", "+0{sample_seed}"))
  pictures = each("", " --svg p.svg --key k.svg", " --svg /dev/stdout")
  with_tool(() => {
    write_old_pictures()
    options = "{sample} --level {level.name} --yesterday {number}{pictures}"
    expect_harmless_failure(options, 2, "--yesterday")
  })
}

test "a key that can't be saved keeps yesterday's answer back too" with scenarios {
  with_tool(() => {
    write_old_pictures()
    options = "{sample} --yesterday 7 --svg p.svg --key missing/k.svg"
    expect_harmless_failure(options, 1, "missing/k.svg")
  })
}
