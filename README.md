# Cross Sums for Commuters

Makes crossword-shaped addition puzzles that last about one train ride. It lays out a symmetric pattern of blocks and fills it with digits. Where two fillings fit the totals, it changes digits or blocks near the ambiguity, until one filling is left and a reader can reach it without guessing.

## Running it

Build it with `stet release`, which writes out/main.

    out/main                                               # prints a new puzzle as text
    out/main --seed 20270106 --svg puzzle.svg --key key.svg
    out/main --ride short

| Option | What it does |
|-|-|
| `--ride NAME` | `short` is 7 by 7 cells and about 10 minutes, `regular` (the default) 9 by 9 and 20, `long` 11 by 11 and 30 |
| `--seed N` | Sets the puzzle's number. With the same ride it gives the same puzzle, so tomorrow's paper can print today's key. It's random if left out, and is printed under the title |
| `--svg FILE` | Saves the puzzle as a picture, with the totals in split corner cells |
| `--key FILE` | Saves the answer as a picture, circles a good place to start, and says why |

In the text, `17\ 5` is a corner with a total of 17 down and 5 across. The exit code is 1 if a file can't be saved, and 2 for a wrong option. Most puzzles take under a second to make, and the slowest of 600 long ones took 6 seconds.

## What's proved

Every puzzle goes through a complete check before it's printed (`Puzzle.of` in src/puzzle.stet). It's proved that a puzzle which passes has all of these:

- No filling but its answer fits the totals. The search for a second one can't miss any.
- Every run has a total. In the answer it adds up to that total, in digits from 1 to 9, and repeats no digit.
- The white cells are connected, and no run is a single cell.
- The pattern of blocks is the same after a half turn.

## What's only tested

- That the text and the pictures show that puzzle, and that only the key shows its digits. test/read_back.py reads the saved pictures, and solves them with code of its own.
- That no guess is needed, and that the circled cell follows from its two totals alone.
- That the maker finishes. It starts again until it has a puzzle, with no limit.
- That a puzzle's estimated time is within 15% of its ride. The estimate counts the steps of a simulated reader (src/pencil.stet), and hasn't been compared with real people.
