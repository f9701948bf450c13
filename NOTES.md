# Notes

## Open questions about the spec
None.

## Rules that must always hold
1. A printed puzzle has exactly one filling, and it's the one in that number's key. So is the answer that `--yesterday` prints for the number, at the same level and ride.
2. Every run adds up to its total, in digits from 1 to 9, and repeats no digit.
3. The white cells are connected, and no run is a single cell.
4. The pattern of blocks is the same after a half turn. The top row and left column only hold totals, and aren't part of the pattern.
5. The puzzle shows each run's total in the corner before that run, and gives away no digit.
6. Each printed step follows from the totals and the steps before it, and writes the key's digit. The first is the cell that the key circles, which can be filled in at once from its two totals alone.
7. A puzzle lasts about one ride, and I never have to guess. I can finish a gentle one by steps in ink alone, at least three cells are on offer as its first step, and its time is counted from those steps. A standard one's time is counted by the reader with a pencil.
8. A run that's refused, or can't save a picture's file, leaves my files as they were, within the limits that README.md gives. If any run reports a failure and has left my pictures changed, its message says so.
9. The same level, ride and number always give the puzzle that they give today, with or without `--yesterday`, and also after an update. The paper makes a key from the number that it has already printed, and captions name no version.

## Other rules
- No run is longer than 5 cells on a short ride, 6 on a regular one, or 7 on a long one.
- With `--steps`, a picture on standard output is refused, whatever else is wrong with the two places.
- A `--yesterday` whose answer is today's is refused even under another number, and wherever the pictures go.
- A picture replaces any file of that name. Two hard links to one file count as one place, and so does `/dev/null` given twice.
- A picture that's given the name of standard output's own file replaces that file. The text is then still printed, to the old one.
- A file that's put back is a copy. It has its old bytes and permissions, but a new time, and is parted from any hard links.
- A file is saved before a picture is sent to a pipe or standard output, so before a named pipe's reader is waited for. If both pictures go to pipes, the puzzle is first.
- A picture that was sent is reported as "saved" too, even to a terminal or `/dev/null`.
- If a picture goes to standard output and nobody reads it, that's a failed save: the exit code is 1, and the other picture's file is put back.
