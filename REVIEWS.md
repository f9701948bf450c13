# Reviews

## 2027-01-07, at e05e5fa
No bug found.

### What was tried
- Every date of 2027 and six edge numbers, at each level and ride (2,226 puzzles). The text, both pictures and the steps passed test/read_back.py's checks, as did 222 runs with `--yesterday`.
- Every date from 2028 to 2037, at each level and ride (21,918 puzzles). None failed or came round again, and the slowest took 6 seconds.
- 90 puzzles against the program from before `--yesterday`: the text, steps and pictures are the same, byte for byte. 60 drawn numbers gave the same puzzle when passed as `--seed`. The owner's 22 cases give the right text and exit code.
- Odd, missing and repeated values for `--seed` and `--yesterday`, and one number spelled two ways, such as `7` and `007`.
- Pictures of all three rides in a browser, one with the longest numbers and one with the longest reason that came up in a key. Nothing is cut off or overlaps.
- About 40 ways to place the pictures: links, pipes, a socket, a terminal, full and closed streams, odd names and too few descriptors. No failed save changed a file. A denied folder and a full disk weren't tried.
- The two limits that README.md names, and the owner has accepted. Two runs at once left a puzzle beside the wrong key in 23 of 500 tries, and a signal did so in 3 of 900, after which each file was whole.

### For the owner to decide
None of these counts as a bug. Whether `--seed 7 --yesterday 7` should be refused is already asked in NOTES.md.

1. **Should yesterday's heading name its level and ride?** If Friday's puzzle was gentle and Monday's is standard, `--seed 20270111 --yesterday 20270108` prints the answer to a puzzle that no reader saw, under the right number and in a grid of the right size. That's what the ticket asks for, but nothing on the page shows the slip, and a paper that varies its level or ride can't use the option.
2. **Should a later number be allowed as yesterday's?** With the two swapped, `--seed 20270108 --yesterday 20270111` prints Monday's answer in Friday's paper, with no warning. The ticket allows any number.
3. **Should the pictures be kept when the text can't be printed?** `--seed 2 --svg p.svg --key k.svg > /dev/full` replaces both files, and then exits with 1. The two match, but README.md gives that code only for a failed save, so a script may take it that the old pair is still there.
4. **Is `/dev/tty` a name for standard output?** At a terminal, `--steps --svg /dev/tty` and `--svg /dev/tty --key /dev/stdout` aren't refused, and both outputs appear on the screen. Nothing is lost.
