// What several modules' tests share.
import ./grid { Grid }

// Makes a grid from a symmetric picture without the frame, in which # is a block.
pub fn grid_of(rows: [Str]) -> Grid {
  var grid = Grid.all_white(rows.size)
  for row, line in rows {
    for column, mark in line.bytes {
      if mark == '#' { grid.block_pair(grid.cell_at(row + 1, column + 1)) }
    }
  }

  grid
}
