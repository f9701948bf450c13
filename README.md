# Cross Sums for Commuters

Makes crossword-shaped addition puzzles that last about one train ride. It lays out a symmetric pattern of blocks and fills it with digits. Where two fillings fit the totals, it changes digits or blocks near the ambiguity, until one filling is left and a reader can reach it without guessing.

## Running it

Build it with `stet release`, which writes out/main.

    out/main                                               # prints a new puzzle as text
    out/main --seed 20270106 --svg puzzle.svg --key key.svg
    out/main --ride short
    out/main --level gentle --steps                        # needs no pencil, and shows how

| Option | What it does |
|-|-|
| `--level NAME` | `standard` (the default) may need pencil marks, and `gentle` can be done in ink |
| `--ride NAME` | `short` is 7 by 7 cells and about 10 minutes, `regular` (the default) 9 by 9 and 20, `long` 11 by 11 and 30 |
| `--seed N` | Sets the puzzle's number. With the same level and ride it always gives the same puzzle, also after an update, so tomorrow's paper can print today's key. It's random if left out, and is printed under the title |
| `--svg FILE` | Saves the puzzle as a picture, with the totals in split corner cells |
| `--key FILE` | Saves the answer as a picture, circles a good place to start, and says why |
| `--steps` | Prints a worked solution under the grid, as far as steps in ink go. It changes neither the puzzle nor the pictures |
| `--yesterday N` | Adds the answer to number N, at this run's level and ride, at the end of the text and as a small grid under the puzzle's instructions. It changes neither today's puzzle nor its key |

The minutes are estimates. The key is the answer key, and the pattern's symmetry is a half turn.

A key that's made later needs the same level, ride and number, which are all in the caption. A caption that doesn't say `gentle` is a standard puzzle's. One number gives unrelated puzzles at the two levels.

Nothing is remembered between runs, so a puzzle or a pattern may come round again. A daily paper should use the date as the seed, as in `--seed 20270106`, so that no number is used twice. This is Monday's paper, with Friday's answer:

    out/main --seed 20270111 --yesterday 20270108 --svg puzzle.svg --key key.svg

Yesterday's heading names only the number. The answer is only the one that readers want if that day's puzzle had today's level and ride. Otherwise, print that day's key.

In the answer's text, `#` is a block, and the top row and left column, which only hold totals, are left out. A puzzle gives away no digit, so a `--yesterday` that would show today's own answer is refused: the exit code is 2, and nothing is saved or printed. Without `--seed`, another number is drawn instead. Numbers needn't be dates, and any other is allowed, even a later one, or one whose blocks are the same as today's.

A FILE may be a pipe. Given as `/dev/fd/N`, it may be an open pipe or an open file that's still empty, whether or not that file has a name. With `/dev/stdout`, the picture is printed in place of the text, so `--steps` is refused with a picture on standard output, by any name: the exit code is 2, and nothing is saved or printed. If `--svg` and `--key` lead to one place, by any spelling or link, that's refused in the same way. `/dev/tty` doesn't count as a name for standard output.

The two pictures are saved together or not at all. If either file can't be saved, the message names it, both files have the bytes that they had, nothing new is left behind, and nothing is printed or sent to a pipe.

If one file was already replaced, it's put back. Putting a file back may itself fail, as when the disk is full or the old file can't be read. A message then says `couldn't undo the save of` that file, and the two pictures may not match.

Nor is saving together promised if a pipe itself fails, if the program is killed, or if the power or the disk fails midway. Each file is then whole, old or new, so the two may not match, and a hidden draft may be left beside them. Running the command again with the same `--seed` gives a matching pair. Two runs that save to the same files at the same moment don't take turns.

The exit code is 2 for a wrong option, and 1 if a picture can't be saved or the text can't be printed. The text comes last, so if standard output is full, closed or a pipe that nobody reads, the new pictures stay. After the reason for any failure, there's a line for each picture that stays saved or was sent, the puzzle first:

    cross-sums: "standard output": the disk is full
    cross-sums: "p.svg" was saved
    cross-sums: "k.svg" was saved

In the text, `17\ 5` is a corner with a total of 17 down and 5 across. Most puzzles take under a second to make, and the slowest of 1,200 long standard ones took 10 seconds. The slowest of 1,000 long gentle ones took about a second. With `--yesterday`, a run makes two puzzles.

## Steps in ink

A run's *combinations left* are the sets of different digits that make its total in its length, and include every digit already written in it. The run *leaves* the digits of those sets, less those already written in it. A *step* fills an empty cell whose two runs leave exactly one digit in common.

Of the steps on offer, the next is the one with the fewest combinations left in its two runs together. Ties go to the smallest sum of the two runs' full lengths, then the top row, then the leftmost column. So the first step is the cell that the key circles.

`--steps` prints a line for each. Rows and columns count from 1, and skip the top row and left column, which only hold totals.

    1. Row 2, column 5: 4 across leaves 1 3; 3 down leaves 1 2; write 1.

The last line is `Solved in ink.` A standard puzzle nearly always runs out of steps, and ends with a line like `No more steps in ink. Cells left: 28.` The exit code is still 0.

A gentle puzzle is finished by steps alone, and at least three cells are on offer as the first. Its time is counted from its steps: each takes 9 seconds, plus 3 for each combination left in its two runs just before it. The sum is within 15% of the ride.

## What's proved

The proofs are about what the program works out. Reading the options, writing the text, drawing the pictures and saving them are only tested. No proof says that the program finishes, or that it can't crash.

A *run* is a line of white cells, across or down, and a *filling* is a digit in every white cell.

Every puzzle goes through a complete check before it's printed (`Puzzle.of` in src/puzzle.stet). It's proved that a puzzle which passes has all of these:

- No filling but its answer fits the totals. The search for a second one can't miss any.
- Every run has a total. In the answer it adds up to that total, in digits from 1 to 9, and repeats no digit.
- The white cells are connected, and no run is a single cell.
- The pattern of blocks is the same after a half turn.

The board is the squares and totals that the text and both pictures are drawn from (src/board.stet). It's proved that:

- It has just the puzzle's white cells, each run's total in the corner before that run, and no other number.
- Read by itself, it's solved by the answer and by nothing else.

For the place to start, which the key circles (src/start.stet), it's proved that:

- It's a white cell, its two totals are those of its runs, and its digit is the answer's.
- Every way of filling in just those two runs puts that digit there.
- The program's table of combinations has every set of digits that makes a total, and no others. The digits that the key lists from that table are only tested.

For the steps in ink at either level (src/ink.stet), it's proved that:

- Each fills a white cell that's still empty, and has the totals of that cell's two runs.
- The digits that it lists are just those that each run leaves after the steps before it, and its digit is the only one in both lists.
- Its digit is the answer's.

For yesterday's answer (src/paper.stet and src/answer.stet), it's proved that:

- It has the number that was asked for, and just the digits and blocks of that number's answer, at today's level and ride.
- Asking for it never changes which puzzle today's number gives.
- It's never the same as today's answer, because the two are compared each time. Two numbers are only refused if their answers are the same.

For standard puzzles, a simulated reader with a pencil (src/pencil.stet) looks at one run at a time. It's proved that each look strikes out only digits which that run rules out, given the pencil marks so far, and that the reader never strikes out a digit of the answer.

## What's checked each time a puzzle is made

The maker (`make` in src/maker.stet) checks each puzzle as it goes, and throws away any that fails. It's proved that none gets past those checks, even if its digits or blocks are changed later. So every finished puzzle has all of these:

- It's the size for its ride, and no run is longer than src/ride.stet allows.
- At least 64% and under 77% of the pattern is white, and so is at least half of each row and column.
- If it's standard, the reader with a pencil, given only the pattern and the totals, ends with the answer's digit in every cell.
- If it's gentle, steps in ink write the answer's digit in every white cell, and at least three different cells are on offer as the first step.
- Its estimated time is within 15% of the ride. That's the time of its steps in ink if it's gentle, and of the reader with a pencil if it's standard. Counting the seconds is only tested.

## What's only tested

- That the text and the pictures show the board under the right caption, and that the key shows the answer and the puzzle doesn't. test/read_back.py reads all three back, for six puzzles of each level and ride, and solves them with code of its own.
- That the text and the puzzle's picture show yesterday's rows, and that the rest of them and the key stay as they are. test/read_back.py compares them with that number's key and with a run without `--yesterday`, and test/examples.sh has the owner's examples.
- That the key circles the place to start, tints its runs and words the reasons rightly, and that no place is easier.
- That the steps come in the right order, begin at the circled cell and only stop when none is on offer, that their seconds are counted rightly, and that the printed lines say what the steps hold. They're compared with a plain version (src/plain_pen.tests), with test/read_back.py's own, and with the owner's examples (test/examples.sh).
- That the reader with a pencil does nothing but those looks, so that no guess is needed, and that it counts its seconds rightly. It's compared with counts made by hand, and on all three rides with a plain version (src/plain_reader.tests).
- The sizes, longest runs and minutes in src/ride.stet, the options, the exit codes and the saving of files. test/saving_to_each_place.py sends the pictures to files, links and pipes, and test/saving_to_nameless_files.py to open files that have no name.
- That the pictures are saved together or not at all, and that one place for both is refused, as is `--steps` with a picture on standard output. test/saving_fails_harmlessly.py tries pairs of real places, and src/main.tests fails each change to a simulated disk in turn.
- That a run which fails names each picture that it leaves changed. test/saving_says_what_stays.py tries pairs of real places with a standard output that fails, and src/main.tests fails each call to a simulated disk, and the undoing too.
- That a number keeps its puzzle. test/numbers.sh notices if any of 75 standard puzzles changes, or any of 300 gentle ones.
- That the maker's changes of digits and blocks are near the ambiguity. In a gentle puzzle, they're near any of the cells that steps in ink leave empty.
- That the maker finishes. It starts again until it has a puzzle, with no limit.

The estimated times haven't been compared with real people.
