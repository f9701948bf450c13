// A slow, plain version of ink.stet, written from the rules in README.md. It has its own
// combinations, and works everything out afresh for each step.
import ./clues { Clue }
import ./grid { Direction, Grid }
import ./plain_reader { sums }

pub data Move {
  cell: Size,
  digit: Int,
  across_leaves: List<Int>,
  down_leaves: List<Int>,
  combinations: Int,
  lengths: Int,
}

pub fn solve(grid: Grid, given: [Clue]) -> List<Move> {
  var moves = List<Move>()
  loop {
    ranked = offers(grid, given, moves).sorted_by(
      move => (move.combinations, move.lengths, grid.row(move.cell), grid.column(move.cell))
    )

    next = ranked.first() else return moves
    moves.push(next)
  }
}

pub fn offers(grid: Grid, given: [Clue], done: [Move]) -> List<Move> {
  var found = List<Move>()
  for cell in grid.white_cells() {
    if done.any(move => move.cell == cell) { continue }
    (across, down) = (clue_at(given, cell, :across), clue_at(given, cell, :down))
    (across_count, across_leaves) = what_is_left(across, done)
    (down_count, down_leaves) = what_is_left(down, done)
    [digit] = across_leaves.filter(shared => down_leaves.has(shared)) else continue
    combinations = across_count + down_count
    lengths = across.run.cells.size + down.run.cells.size
    found.push(Move { cell, digit, across_leaves, down_leaves, combinations, lengths })
  }

  found
}

fn clue_at(given: [Clue], cell: Size, direction: Direction) -> Clue {
  given.first_where(clue => clue.run.direction == direction and clue.run.cells.has(cell))
    else panic("a white cell has a run each way")
}

// How many combinations a run has left, and the digits that it leaves.
fn what_is_left(clue: Clue, done: [Move]) -> (Int, List<Int>) {
  written = done.filter(move => clue.run.cells.has(move.cell)).map(move => move.digit)
  left = sums(clue.total, clue.run.cells.size, 1).filter(sum => written.all(it => sum.has(it)))
  digits = Set.of(left.flat_map(sum => sum)).keys().sorted()
  (left.size, digits.filter(digit => not written.has(digit)))
}
