# Notes

## Open questions about the spec
- **How long is a train ride?** The spec doesn't say. We take it as 20 minutes, and also offer 10 and 30. The seconds that src/pencil.stet allows for each step are our guess, so the paper should time a few readers.
- **What is "the key"?** We read it as the answer key, a second picture with the digits filled in, and not as a legend on the puzzle. So the puzzle itself shows only totals.
- **Which symmetry?** A crossword's: the pattern is the same after a half turn. The top row and left column only hold totals, and aren't part of the pattern.
- **May a puzzle come round again?** With no `--seed`, the number is one of a million, and none is remembered. A daily paper has a 6% chance of a repeat in its first year, and 45% in three years. Using the date as the seed avoids a repeated number. Short rides also reuse their patterns: 5,000 different puzzles had 102 patterns, and the commonest was in 1 of 21.

## Rules that must always hold
1. A printed puzzle has exactly one filling, and it's the one in the key.
2. Every run adds up to its total, in digits from 1 to 9, and repeats no digit.
3. The white cells are connected, and no run is a single cell.
4. The pattern of blocks is symmetric.
5. The puzzle shows each run's total in the corner before that run, and gives away no digit.
6. The place that the key marks can be filled in at once, from its two totals alone.
7. A puzzle lasts about one ride, and I never have to guess.
8. A run that's refused, or can't save a picture's file, leaves my files as they were.
9. The same ride and number always give the puzzle that they give today, also after an update. The paper makes a key from the number that it has already printed, and captions name no version.

## Other rules
- No run is longer than 5 cells on a short ride, 6 on a regular one, or 7 on a long one.
- About two thirds to three quarters of the pattern is white, and at least half of each row and column.
- Of the places to start, the key marks the one whose totals have the fewest combinations, and then the shortest runs.
- The text is printed even when pictures are saved, but not if saving one fails, or if one goes to standard output.
- A picture replaces any file of that name. Two hard links to one file count as one place, and so does `/dev/null` given twice.
- A file is saved before a picture is sent to a pipe or standard output, so before a named pipe's reader is waited for. If both pictures go to pipes, the puzzle is first.
