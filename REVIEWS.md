# Reviews
The owner has answered the questions below, and README.md has the answers.

## 2027-01-07, at e05e5fa
No bug found.

### What was tried
- Every date of 2027 and six edge numbers, at each level and ride (2,226 puzzles). The text, both pictures and the steps passed test/read_back.py's checks, as did 222 runs with `--yesterday`.
- Every date from 2028 to 2037, at each level and ride (21,918 puzzles). None failed or came round again, and the slowest took 6 seconds.
- 90 puzzles against the program from before `--yesterday`: the text, steps and pictures are the same, byte for byte. 60 drawn numbers gave the same puzzle when passed as `--seed`. The owner's 22 cases give the right text and exit code.
- Odd, missing and repeated values for `--seed` and `--yesterday`, and one number spelled two ways, such as `7` and `007`.
- Pictures of all three rides in a browser, one with the longest numbers and one with the longest reason that came up in a key. Nothing is cut off or overlaps.
- About 40 ways to place the pictures: links, pipes, a socket, a terminal, full and closed streams, odd names and too few descriptors. No failed save changed a file. A denied folder and a full disk weren't tried.
- The two limits that README.md names, and the owner has accepted. Two runs at once left a puzzle beside the wrong key in 23 of 500 tries, and a signal did so in 3 of 900, after which each file was whole.

### For the owner to decide
None of these counts as a bug. Whether `--seed 7 --yesterday 7` should be refused is already asked in NOTES.md.

1. **Should yesterday's heading name its level and ride?** If Friday's puzzle was gentle and Monday's is standard, `--seed 20270111 --yesterday 20270108` prints the answer to a puzzle that no reader saw, under the right number and in a grid of the right size. That's what the ticket asks for, but nothing on the page shows the slip, and a paper that varies its level or ride can't use the option.
2. **Should a later number be allowed as yesterday's?** With the two swapped, `--seed 20270108 --yesterday 20270111` prints Monday's answer in Friday's paper, with no warning. The ticket allows any number.
3. **Should the pictures be kept when the text can't be printed?** `--seed 2 --svg p.svg --key k.svg > /dev/full` replaces both files, and then exits with 1. The two match, but README.md gives that code only for a failed save, so a script may take it that the old pair is still there.
4. **Is `/dev/tty` a name for standard output?** At a terminal, `--steps --svg /dev/tty` and `--svg /dev/tty --key /dev/stdout` aren't refused, and both outputs appear on the screen. Nothing is lost.

## 2027-01-07, at bdb170c
No bug found. This review looked where the one above didn't, and used the program that `stet release` makes.

### What was tried
- Denied saves: folders that can't be written, listed or entered, read-only and write-only files, and a colleague's file in a sticky folder. Each run saved both pictures or changed neither, but for the cases in question 1.
- About 800 runs in which `strace` made system calls fail, as with a full disk, a quota or a refused rename. A real full disk wasn't tried. Whenever a puzzle was left beside the wrong key, a message said so.
- A kill at each of 23 points in a save. Both files were whole, and running the command again gave a matching pair and cleared the drafts.
- A file that's edited while the key is being sent to a pipe, which then fails. The edit is kept.
- Slow and non-blocking pipes, a run that's stopped and resumed, `>(cmd)` as bash and zsh spell it, and standard output in a deleted file or a denied folder.
- About 30 odd file names and working folders, such as names of 255 bytes, names that aren't UTF-8, and names that look like options or patterns.
- 5,358 puzzles at all levels and rides, each compared with the rest of its ride, in case near, negative or far-apart numbers give each other away. No two share more than half their digits. 510 were made again by `stet build`'s program, in another time zone and locale, with the same bytes.
- 30,000 short puzzles, from the numbers that are drawn without `--seed`. None failed or came round again.

### For the owner to decide
None of these counts as a bug, and the four questions above still stand.

1. **Should a failed save be undone even when the disk is full?** After `--ride short --seed 1 --svg p.svg --key k.svg`, the same with `--seed 2` left puzzle 2 beside key 1 when every rename but the first failed for lack of room. With `--key /dev/stdout`, it's enough that writes begin to fail after the puzzle's. An old file that can't be read isn't put back either. The exit code is 1, and the message says "couldn't undo the save". NOTES.md allows this, but README.md's "the disk fails midway" may not be read as a disk that's merely full.
2. **Should a short ride's pattern come round so often?** With 2027's dates as seeds, gentle short puzzles have just 58 patterns, and one of them appears 25 times. On 14 days the pattern is the day before's, so `--level gentle --ride short --seed 20270107 --yesterday 20270106` prints an answer that has exactly today's blocks, and a reader could take it for today's. Standard short puzzles have 93 patterns and 6 such days, and the other rides have no such day. The owner accepted repeats before there was `--yesterday`, and rule 9 keeps these numbers' puzzles as they are.
3. **Should a picture go to a script's nameless temporary file?** `exec 3> t; rm t; out/main --svg /dev/fd/3` exits with 1, as it does with Python's `TemporaryFile`. It says "no such file or folder", after two warnings that are meant for a programmer. With `3> t` and no `rm`, `/dev/fd/3` works, but `/proc/self/fd/3` is denied. Nothing is lost, and README.md only promises files and pipes.
