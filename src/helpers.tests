// What several modules' tests share.
import ./clues { Clue, Filling }
import ./digits { Digit }
import ./grid { Grid }
import ./puzzle { Puzzle }

// Makes a grid from a symmetric picture without the frame, in which # is a block.
pub fn grid_of(rows: [Str]) -> Grid {
  var grid = Grid.all_white(rows.size)
  for row, line in rows {
    for column, mark in line.bytes {
      if mark == '#' { grid.block_pair(grid.cell_at(row + 1, column + 1)) }
    }
  }

  grid
}

// Reads the digits of the same kind of picture.
pub fn filling_of(rows: [Str]) -> Filling {
  grid = grid_of(rows)
  var filling = List.filled(grid.size(), Digit(0))
  for row, line in rows {
    for column, mark in line.bytes {
      if mark != '#' { filling[grid.cell_at(row + 1, column + 1)] = Int(mark - '0') }
    }
  }

  filling
}

pub fn clues_of(rows: [Str]) -> List<Clue> { clues.of_filling(grid_of(rows), filling_of(rows)) }

// Lists up to `limit` fillings, by trying each digit in each cell in turn. It's slow, and shares no
// code with the search.
pub fn fillings_by_trial(grid: Grid, given: [Clue], limit: Size) -> List<Filling> {
  var found = List<Filling>(), filling = List.filled(grid.size(), Digit(0))
  try_cells(grid.white_cells(), given, limit, edit filling, edit found)
  found
}

fn try_cells(
  cells: [Size],
  given: [Clue],
  limit: Size,
  edit filling: Filling,
  edit found: List<Filling>,
) {
  cell = cells.first() else {
    found.push(filling)
    return
  }

  crossing = given.filter(clue => clue.run.cells.has(cell))
  for digit in 1..=9 {
    filling[cell] = digit
    if found.size < limit and crossing.all(clue => may_go_on(clue, cell, filling)) {
      try_cells(cells[1..], given, limit, edit filling, edit found)
    }
  }

  filling[cell] = 0
}

fn may_go_on(clue: Clue, latest: Size, filling: [Digit]) -> Bool {
  sum = clue.run.cells.sum(cell => filling[cell])
  empty = clue.run.cells.count(cell => filling[cell] == 0)
  sum + empty <= clue.total <= sum + 9 * empty
    and clue.run.cells.count(cell => filling[cell] == filling[latest]) == 1
}

pub fn puzzle_of(rows: [Str]) -> Puzzle { Puzzle.of(grid_of(rows), filling_of(rows)) }
