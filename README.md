# Cross Sums for Commuters

This program makes addition puzzles for a morning paper. Each one is shaped like a crossword, lasts about one train ride, and has exactly one answer, which a reader can reach without guessing. The program prints the puzzle as text, and can save the puzzle and its answer key as SVG pictures.

## The game

The grid has white cells and blocks. A *run* is an unbroken line of white cells, across or down. The block just before each run shows its total. There are three rules:

1. Put a digit from 1 to 9 in each white cell.
2. The digits of each run must add up to its total.
3. No digit may appear twice in one run.

## Making the day's puzzle

Build the program once with `stet release`, which writes out/main. This command then makes a short puzzle for Monday, 11 January 2027, and adds the answer to Friday's:

    out/main --ride short --seed 20270111 --yesterday 20270108 --svg puzzle.svg --key key.svg

It prints this:

    Cross Sums
    No. 20270111, short ride, about 10 minutes

    +-----+-----+-----+-----+-----+-----+-----+-----+
    |#####|24\##|30\##| 6\##|13\##|21\##|#####|#####|
    +-----+-----+-----+-----+-----+-----+-----+-----+
    |##\35|     |     |     |     |     |#####|#####|
    +-----+-----+-----+-----+-----+-----+-----+-----+
    |##\30|     |     |     |     |     |15\##|28\##|
    +-----+-----+-----+-----+-----+-----+-----+-----+
    |##\ 3|     |     |29\##|##\20|     |     |     |
    +-----+-----+-----+-----+-----+-----+-----+-----+
    |##\20|     |     |     |##\ 6|     |     |     |
    +-----+-----+-----+-----+-----+-----+-----+-----+
    |##\12|     |     |     | 9\##|13\ 3|     |     |
    +-----+-----+-----+-----+-----+-----+-----+-----+
    |#####|#####|##\35|     |     |     |     |     |
    +-----+-----+-----+-----+-----+-----+-----+-----+
    |#####|#####|##\24|     |     |     |     |     |
    +-----+-----+-----+-----+-----+-----+-----+-----+

    Yesterday's answer, No. 20270108
    7 6 3 8 9 # #
    4 3 1 2 8 # #
    9 4 # # 4 9 7
    5 1 9 # 2 8 9
    1 2 7 # # 3 1
    # # 4 2 1 5 8
    # # 8 9 2 7 6

The empty squares are the white cells. A block shows the total of the run below it, then `\`, and then the total of the run to its right. So `13\ 3` means 13 down and 3 across, and `#` stands where there's no total. Friday's answer has `#` for a block, and leaves out the top row and left column, which only hold totals.

The command also saves two pictures. puzzle.svg is the one for the paper, and has the grid, the rules and Friday's answer. key.svg has Monday's answer, and circles a good place to start.

The seed is the puzzle's number. With the same level and ride it always gives the same puzzle, also after an update, so tomorrow's paper can print today's answer. A daily paper should use the date as the seed, so that no number is used twice, and should keep to one level and ride.

## Options

Every option can be left out, so `out/main` by itself prints a new puzzle.

| Option | What it does |
|-|-|
| `--level NAME` | Sets how the puzzle is solved. A `standard` one (the default) may need pencil marks, and a `gentle` one can be done in ink. |
| `--ride NAME` | Sets its size. `short` is 7 by 7 cells and about 10 minutes, `regular` (the default) is 9 by 9 and about 20, and `long` is 11 by 11 and about 30. |
| `--seed N` | Sets its number, which is printed under the title. The number is random if this is left out. |
| `--svg FILE` | Saves the puzzle as a picture, with the totals in split corner cells. |
| `--key FILE` | Saves the answer as a picture, circles a good place to start, and says why. |
| `--steps` | Prints a worked solution under the grid, as far as [steps in ink](#steps-in-ink) go. It changes neither the puzzle nor the pictures. |
| `--yesterday N` | Adds the answer to number N, at this run's level and ride, at the end of the text and as a small grid under the puzzle's instructions. It changes neither today's puzzle nor its key. |

The exit code is 0 if all went well, 2 for a wrong option, and 1 if a picture can't be saved or the text can't be printed.

## How far you can trust it

Every puzzle is checked before it's printed. It's proved that one which passes has exactly one answer, and that this answer keeps the game's rules. It's also proved that every step in ink writes the answer's digit.

Reading the options, writing the text, drawing the pictures and saving them are only tested. So is the promise that a number keeps its puzzle after an update. The minutes are estimates, and haven't been compared with real people.

The last three sections, from [What's proved](#whats-proved) on, go through each of these.

## How a puzzle is made

The program lays out a pattern of blocks that's the same after a half turn, and fills it with digits. Where two fillings fit the totals, it changes digits or blocks near the ambiguity, until one filling is left and a reader can reach it without guessing.

Most puzzles take under a second to make, and the slowest of 1,200 long standard ones took 10 seconds. The slowest of 1,000 long gentle ones took about a second. With `--yesterday`, a run makes two puzzles.

Nothing is remembered between runs, so a puzzle or a pattern may come round again.

## Numbers and yesterday's answer

A key that's made later needs the same level, ride and number, which are all in the caption under the title. A caption that doesn't say `gentle` is a standard puzzle's. One number gives unrelated puzzles at the two levels.

Yesterday's heading names only the number. The answer is only the one that readers want if that day's puzzle had today's level and ride. Otherwise, print that day's key.

A puzzle gives away no digit, so a `--yesterday` that would show today's own answer is refused: the exit code is 2, and nothing is saved or printed. Without `--seed`, another number is drawn for today instead. Numbers needn't be dates, and any other is allowed, even a later one, or one whose blocks are the same as today's.

## Steps in ink

A run's *combinations left* are the sets of different digits that make its total in its length, and include every digit already written in it. The run *leaves* the digits of those sets, less those already written in it. A *step* fills an empty cell whose two runs leave exactly one digit in common.

Of the steps on offer, the next is the one with the fewest combinations left in its two runs together. Ties go to the smallest sum of the two runs' full lengths, then the top row, then the leftmost column. So the first step is the cell that the key circles.

`--steps` prints a line for each. Rows and columns count from 1, and skip the top row and left column, which only hold totals.

    1. Row 2, column 5: 4 across leaves 1 3; 3 down leaves 1 2; write 1.

The last line is `Solved in ink.` A standard puzzle nearly always runs out of steps, and ends with a line like `No more steps in ink. Cells left: 28.` The exit code is still 0.

A gentle puzzle is finished by steps alone, and at least three cells are on offer as the first. Its time is counted from its steps: each takes 9 seconds, plus 3 for each combination left in its two runs just before it. The sum is within 15% of the ride.

## The fine points of saving

### Where a picture can go

A FILE may be a pipe. Given as `/dev/fd/N`, it may be an open pipe or an open file that's still empty, whether or not that file has a name.

The text is printed even when pictures are saved. But with `/dev/stdout`, the picture is printed in place of the text, so `--steps` is refused with a picture on standard output, by any name: the exit code is 2, and nothing is saved or printed. `/dev/tty` doesn't count as a name for standard output.

If `--svg` and `--key` lead to one place, by any spelling or link, that's refused in the same way.

### When something fails

The two pictures are saved together or not at all. If either file can't be saved, the message names it, both files have the bytes that they had, nothing new is left behind, and nothing is printed or sent to a pipe.

If one file was already replaced, it's put back. Putting a file back may itself fail, as when the disk is full or the old file can't be read. A message then says `couldn't undo the save of` that file, and the two pictures may not match.

Nor is saving together promised if a pipe itself fails, if the program is killed, or if the power or the disk fails midway. Each file is then whole, old or new, so the two may not match, and a hidden draft may be left beside them. Running the command again with the same `--seed` gives a matching pair. Two runs that save to the same files at the same moment don't take turns.

The text comes last, so if standard output is full, closed or a pipe that nobody reads, the new pictures stay. After the reason for any failure, there's a line for each picture that stays saved or was sent, the puzzle first:

    cross-sums: "standard output": the disk is full
    cross-sums: "p.svg" was saved
    cross-sums: "k.svg" was saved

## What's proved

The proofs are about what the program works out. Reading the options, writing the text, drawing the pictures and saving them are only tested. No proof says that the program finishes, or that it can't crash.

A *filling* is a digit in every white cell.

Every puzzle goes through a complete check before it's printed (`Puzzle.of` in src/puzzle.stet). It's proved that a puzzle which passes has all of these:

- No filling but its answer fits the totals. The search for a second one can't miss any.
- Every run has a total. In the answer it adds up to that total, in digits from 1 to 9, and repeats no digit.
- The white cells are connected, and no run is a single cell.
- The pattern of blocks is the same after a half turn.

The board is the squares and totals that the text and both pictures are drawn from (src/board.stet). It's proved that:

- It has just the puzzle's white cells, each run's total in the corner before that run, and no other number.
- Read by itself, it's solved by the answer and by nothing else.

For the place to start, which the key circles (src/start.stet), it's proved that:

- It's a white cell, its two totals are those of its runs, and its digit is the answer's.
- Every way of filling in just those two runs puts that digit there.
- The program's table of combinations has every set of digits that makes a total, and no others. The digits that the key lists from that table are only tested.

For the steps in ink at either level (src/ink.stet), it's proved that:

- Each fills a white cell that's still empty, and has the totals of that cell's two runs.
- The digits that it lists are just those that each run leaves after the steps before it, and its digit is the only one in both lists.
- Its digit is the answer's.

For yesterday's answer (src/paper.stet and src/answer.stet), it's proved that:

- It has the number that was asked for, and just the digits and blocks of that number's answer, at today's level and ride.
- Asking for it never changes which puzzle today's number gives.
- It's never the same as today's answer, because the two are compared each time. Two numbers are only refused if their answers are the same.

For standard puzzles, a simulated reader with a pencil (src/pencil.stet) looks at one run at a time. It's proved that each look strikes out only digits which that run rules out, given the pencil marks so far, and that the reader never strikes out a digit of the answer.

## What's checked each time a puzzle is made

The maker (`make` in src/maker.stet) checks each puzzle as it goes, and throws away any that fails. It's proved that none gets past those checks, even if its digits or blocks are changed later. So every finished puzzle has all of these:

- It's the size for its ride, and no run is longer than src/ride.stet allows.
- At least 64% and under 77% of the pattern is white, and so is at least half of each row and column.
- If it's standard, the reader with a pencil, given only the pattern and the totals, ends with the answer's digit in every cell.
- If it's gentle, steps in ink write the answer's digit in every white cell, and at least three different cells are on offer as the first step.
- Its estimated time is within 15% of the ride. That's the time of its steps in ink if it's gentle, and of the reader with a pencil if it's standard. Counting the seconds is only tested.

## What's only tested

Tests check each of the following, and no proof does. `stet test --scripts` runs them all.

- That the text and the pictures show the board under the right caption, and that the key shows the answer and the puzzle doesn't. test/read_back.py reads all three back, for six puzzles of each level and ride, and solves them with code of its own.
- That the text and the puzzle's picture show yesterday's rows, and that the rest of them and the key stay as they are. test/read_back.py compares them with that number's key and with a run without `--yesterday`, and test/examples.sh has the owner's examples.
- That the key circles the place to start, tints its runs and words the reasons rightly, and that no place is easier.
- That the steps come in the right order, begin at the circled cell and only stop when none is on offer, that their seconds are counted rightly, and that the printed lines say what the steps hold. They're compared with a plain version (src/plain_pen.tests), with test/read_back.py's own, and with the owner's examples (test/examples.sh).
- That the reader with a pencil does nothing but those looks, so that no guess is needed, and that it counts its seconds rightly. It's compared with counts made by hand, and on all three rides with a plain version (src/plain_reader.tests).
- That the options and the exit codes work as above, and that src/ride.stet has the right sizes, longest runs and minutes. The tests in src/command/ run the command on a simulated machine, test/options.sh tries the options' extremes, and test/examples.sh compares whole outputs with the owner's examples.
- That a picture arrives where it's sent. test/saving_to_each_place.py sends the pictures to files, links and pipes, test/saving_to_nameless_files.py to open files that have no name, and test/saving_from_a_shell.sh through a shell's redirections.
- That the pictures are saved together or not at all, and that one place for both is refused, as is `--steps` with a picture on standard output. test/saving_fails_harmlessly.py tries pairs of real places, and src/command/faults.tests fails each change to a simulated disk in turn.
- That a run which fails names each picture that it leaves changed. test/saving_says_what_stays.py tries pairs of real places with a standard output that fails, and src/command/faults.tests fails each call to a simulated disk, and the undoing too.
- That a number keeps its puzzle. test/numbers.sh notices if any of 75 standard puzzles changes, or any of 300 gentle ones.
- That the maker's changes of digits and blocks are near the ambiguity. In a gentle puzzle, they're near any of the cells that steps in ink leave empty.
- That the maker finishes. It starts again until it has a puzzle, with no limit.
