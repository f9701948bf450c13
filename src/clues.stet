// The totals that a puzzle prints, and what it means for a filling to fit them.
import ./digits { Digit }
import ./grid { Direction, Grid, Run }

// A digit for each cell of the grid.
pub type Filling = List<Digit>

pub data Clue { run: Run, total: Int }

// The rules of the game.
pub spec fn fits(grid: Grid, clues: [Clue], filling: [Digit]) -> Bool {
  fills(grid, filling) and every clue in clues { meets(filling, clue.run.cells, clue.total) }
}

// The white cells hold digits from 1 to 9, and the blocks hold none.
pub spec fn fills(grid: Grid, filling: [Digit]) -> Bool {
  filling.size == grid.white.size
    and every cell, is_white in grid.white { is_white == (filling[cell] != 0) }
}

// These cells add up to the total, and repeat no digit.
pub spec fn meets(filling: [Digit], cells: [Size], total: Int) -> Bool {
  (every cell in cells { cell < filling.size })
    and cells.sum(cell => digit_at(filling, cell)) == total
    and every i in 0..cells.size {
      every j in 0..i { filling[cells[i]] != filling[cells[j]] }
    }
}

pub spec fn digit_at(filling: [Digit], cell: Size) -> Int { filling.get(cell) else 0 }

// Whether there's a clue for every run of the grid, and for nothing else.
pub spec fn belong_to(grid: Grid, clues: [Clue]) -> Bool {
  grid.has_runs(clues.map(clue => clue.run))
}

pub fn of_filling(grid: Grid, filling: [Digit]) -> List<Clue> {
  require filling.size == grid.size()
  claim belong_to(grid, result)

  grid.runs().map(run => Clue { run, total: run.cells.sum(cell => filling[cell]) })
}

pub fn check(grid: Grid, clues: [Clue], filling: [Digit]) -> Bool {
  claim result == fits(grid, clues, filling)

  if filling.size != grid.size() { return false }
  for cell, is_white in grid.white {
    if is_white != (filling[cell] != 0) { return false }
  }

  clues.all(clue => check_run(filling, clue.run.cells, clue.total))
}

fn check_run(filling: [Digit], cells: [Size], total: Int) -> Bool {
  claim result == meets(filling, cells, total)

  var sum = 0
  for i, cell in cells {
    if cell >= filling.size { return false }
    for j in 0..i {
      if filling[cell] == filling[cells[j]] { return false }
    }

    sum += filling[cell]
  }

  sum == total
}

pub spec fn Clue.passes_through(self, cell: Size, direction: Direction) -> Bool {
  @run.direction == direction and @run.cells.has(cell)
}

// The positions, in a list of clues, of the two that cross at a cell.
pub data Crossing { across: Size, down: Size }

pub spec fn Crossing.finds(self, given: [Clue], cell: Size, direction: Direction) -> Bool {
  index = if direction == :across { @across } else { @down }
  index < given.size and given[index].passes_through(cell, direction)
}

// Has an item for each cell. A block's means nothing.
pub fn by_cell(grid: Grid, given: [Clue]) -> List<Crossing> {
  claim result.size == grid.size()
  claim if belong_to(grid, given) {
    every cell in 0..grid.size() {
      if grid.is_white(cell) {
        result[cell].finds(given, cell, :across) and result[cell].finds(given, cell, :down)
      }
    }
  }

  var crossings = List.filled(grid.size(), Crossing { across: 0, down: 0 })
  for index, clue in given {
    invariant every done in given[..index] {
      are_noted(crossings, given, done.run.cells, done.run.direction)
    }

    for cell in clue.run.cells {
      match clue.run.direction {
        :across => crossings[cell].across = index
        :down => crossings[cell].down = index
      }
    }
  }

  prove every cell in 0..grid.size() {
    if belong_to(grid, given) and grid.is_white(cell) {
      crossings[cell].finds(given, cell, :across) and crossings[cell].finds(given, cell, :down)
    }
  } by {
    grid.lies_in_a_run(given.map(clue => clue.run), cell, :across)
    grid.lies_in_a_run(given.map(clue => clue.run), cell, :down)
  }

  crossings
}

spec fn are_noted(
  crossings: [Crossing],
  given: [Clue],
  cells: [Size],
  direction: Direction,
) -> Bool {
  every cell in cells {
    cell < crossings.size and crossings[cell].finds(given, cell, direction)
  }
}

pub spec fn fills_run(filling: [Digit], clue: Clue) -> Bool {
  meets(filling, clue.run.cells, clue.total) and every cell in clue.run.cells { filling[cell] != 0 }
}
