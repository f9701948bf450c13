# Cross Sums for Commuters

Makes crossword-shaped addition puzzles that last about one train ride. It lays out a symmetric pattern of blocks and fills it with digits. Where two fillings fit the totals, it changes digits or blocks near the ambiguity, until one filling is left and a reader can reach it without guessing.

## Running it

Build it with `stet release`, which writes out/main.

    out/main                                               # prints a new puzzle as text
    out/main --seed 20270106 --svg puzzle.svg --key key.svg
    out/main --ride short

| Option | What it does |
|-|-|
| `--ride NAME` | `short` is 7 by 7 cells and about 10 minutes, `regular` (the default) 9 by 9 and 20, `long` 11 by 11 and 30 |
| `--seed N` | Sets the puzzle's number. With the same ride it always gives the same puzzle, also after an update, so tomorrow's paper can print today's key. It's random if left out, and is printed under the title |
| `--svg FILE` | Saves the puzzle as a picture, with the totals in split corner cells |
| `--key FILE` | Saves the answer as a picture, circles a good place to start, and says why |

The minutes are estimates. The key is the answer key, and the pattern's symmetry is a half turn.

Nothing is remembered between runs, so a puzzle or a pattern may come round again. A daily paper should use the date as the seed, as in `--seed 20270106`, so that no number is used twice.

A FILE may be a pipe. With `/dev/stdout`, the picture is printed in place of the text. If `--svg` and `--key` lead to one place, by any spelling or link, the exit code is 2 and nothing is saved or printed.

The two pictures are saved together or not at all. If either file can't be saved, the message names it, both files have the bytes that they had, nothing new is left behind, and nothing is printed or sent to a pipe.

That isn't promised if a pipe itself fails, if the program is killed, or if the power or the disk fails midway. Each file is then whole, old or new, so the two may not match, and a hidden draft may be left beside them. Running the command again with the same `--seed` gives a matching pair. Two runs that save to the same files at the same moment don't take turns.

In the text, `17\ 5` is a corner with a total of 17 down and 5 across. The exit code is 1 if a file can't be saved, and 2 for a wrong option. Most puzzles take under a second to make, and the slowest of 1,200 long ones took 10 seconds.

## What's proved

Every puzzle goes through a complete check before it's printed (`Puzzle.of` in src/puzzle.stet). It's proved that a puzzle which passes has all of these:

- No filling but its answer fits the totals. The search for a second one can't miss any.
- Every run has a total. In the answer it adds up to that total, in digits from 1 to 9, and repeats no digit.
- The white cells are connected, and no run is a single cell.
- The pattern of blocks is the same after a half turn.

The board is the squares and totals that the text and both pictures are drawn from (src/board.stet). It's proved that:

- It has just the puzzle's white cells, each run's total in the corner before that run, and no other number.
- Read by itself, it's solved by the answer and by nothing else.

For the place to start (src/start.stet), it's proved that:

- It's a white cell, the two totals that are named are those of its runs, and its digit is the answer's.
- Every way of filling in just those two runs puts that digit there.
- The combinations that are listed for a total are all the sets of digits that make it, and no others.

A simulated reader (src/pencil.stet) looks at one run at a time. It's proved that a look strikes out only digits which that run rules out, given the pencil marks so far, and that the reader never loses a digit of a filling that fits.

## What's checked each time a puzzle is made

The maker tests its patterns and drafts, and throws away those that fail. It's proved that none gets past those checks, even through a later repair, so every puzzle that it returns (`make` in src/maker.stet) has all of these:

- It's the size for its ride, and no run is longer than src/ride.stet allows.
- At least 64% and under 77% of the pattern is white, and so is at least half of each row and column.
- The simulated reader, given only the pattern and the totals, ends with the answer's digit in every cell.
- The seconds that this reader counts are within 15% of the ride. The counting itself is only tested.

## What's only tested

The proofs stop at the board, the answer and the place to start. They're about the puzzles that get made, and don't rule out a panic.

- That the text and the pictures show that board, and that only the key shows the digits. test/read_back.py reads all three back, for six puzzles of each ride, and solves them with code of its own.
- That the key circles the place to start, tints its runs and words the reasons rightly, and that no place is easier.
- That the simulated reader does nothing but those looks, so that no guess is needed, and that it counts its seconds rightly. It's compared with counts made by hand, and on all three rides with a plain version (src/plain_reader.tests).
- The sizes, longest runs and minutes in src/ride.stet, the options, the exit codes and the saving of files. test/outputs.py sends the pictures to files, links and pipes.
- That the pictures are saved together or not at all, and that one place for both is refused. test/together.py tries pairs of real places, and src/main.tests fails each change to a simulated disk in turn.
- That a number keeps its puzzle. test/run.sh notices if any of 76 puzzles changes.
- That the maker's changes of digits and blocks are near the ambiguity.
- That the maker finishes. It starts again until it has a puzzle, with no limit.

The estimated times haven't been compared with real people.
