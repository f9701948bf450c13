// What several modules' tests share.
import ./clues { Clue, Filling }
import ./digits { Digit }
import ./grid { Grid }

// Makes a grid from a symmetric picture without the frame, in which # is a block.
pub fn grid_of(rows: [Str]) -> Grid {
  var grid = Grid.all_white(rows.size)
  for row, line in rows {
    for column, mark in line.bytes {
      if mark == '#' { grid.block_pair(grid.cell_at(row + 1, column + 1)) }
    }
  }

  grid
}

// Reads the digits of the same kind of picture.
pub fn filling_of(rows: [Str]) -> Filling {
  grid = grid_of(rows)
  var filling = List.filled(grid.size(), Digit(0))
  for row, line in rows {
    for column, mark in line.bytes {
      if mark != '#' { filling[grid.cell_at(row + 1, column + 1)] = Int(mark - '0') }
    }
  }

  filling
}

pub fn clues_of(rows: [Str]) -> List<Clue> { clues.of_filling(grid_of(rows), filling_of(rows)) }
