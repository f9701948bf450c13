// A square pattern of white cells and blocks, and the runs that it has.
//
// Cells are numbered row by row. A frame of blocks surrounds the pattern, so every run has a block
// before it to hold its total, and no run can wrap around to the next row.

pub type Direction = across | down

// An unbroken line of white cells, from one block to the next.
pub data Run { direction: Direction, cells: List<Size> }

// `side` doesn't count the frame.
pub type Grid { pub readonly side: Size, pub readonly white: List<Bool> }
  claim @white.size == (@side + 2) * (@side + 2)
  // The frame is all blocks.
  claim every cell in 0..@white.size {
    if @white[cell] { is_inside(@side, cell) }
  }
  // The pattern is the same after a half turn.
  claim every cell in 0..@white.size { @white[cell] == @white[@white.size - 1 - cell] }

fn is_inside(side: Size, cell: Int) -> Bool {
  1 <= cell / (side + 2) <= side and 1 <= cell % (side + 2) <= side
}

// A half turn counts rows and columns from the other end.
proof fn half_turn_stays_inside(side: Size, cell: Int) {
  require 0 <= cell < (side + 2) * (side + 2) <= Int.max_value()
  claim is_inside(side, cell) == is_inside(side, (side + 2) * (side + 2) - 1 - cell)

  width = side + 2
  opposite = width * width - 1 - cell
  prove opposite / width == width - 1 - cell / width
}

pub fn Grid.all_white(side: Size) -> Grid {
  size = (side + 2) * (side + 2)
  prove every cell in 0..size { is_inside(side, cell) == is_inside(side, size - 1 - cell) } by {
    half_turn_stays_inside(side, cell)
  }

  Grid { side, white: List.filled_by(size, cell => is_inside(side, cell)) }
}

// Makes a block of this cell, and of the one that a half turn takes it to.
pub fn Grid.block_pair(edit self, cell: Size) {
  require cell < @white.size

  @white[cell] = false
  @white[@white.size - 1 - cell] = false
}

// The number of cells, with the frame.
pub fn Grid.size(self) -> Size { @white.size }

pub fn Grid.cell_at(self, row: Size, column: Size) -> Size { row * @step(:down) + column }
pub fn Grid.row(self, cell: Size) -> Size { cell / @step(:down) }
pub fn Grid.column(self, cell: Size) -> Size { cell % @step(:down) }

// What to add to a cell's number to get the next cell's.
pub fn Grid.step(self, direction: Direction) -> Size {
  match direction {
    :across => 1
    :down => @side + 2
  }
}

pub fn Grid.is_white(self, cell: Int) -> Bool { 0 <= cell < @white.size and @white[cell] }

pub fn Grid.white_cells(self) -> List<Size> {
  claim every cell: Size { result.has(cell) == @is_white(cell) }
  claim result == range_list(0, @size()).filter(cell => @is_white(cell))

  var cells = List<Size>()
  for cell, is_white in @white {
    if is_white { cells.push(cell) }
  }

  cells
}

pub fn Grid.starts_run(self, cell: Size, direction: Direction) -> Bool {
  @is_white(cell) and not @is_white(cell - @step(direction))
}

pub spec fn Grid.is_run(self, run: Run) -> Bool {
  step = @step(run.direction)
  run.cells.size > 0
    and @starts_run(run.cells[0], run.direction)
    and (every cell in run.cells { @is_white(cell) })
    and (every i in 1..run.cells.size { run.cells[i] == run.cells[i - 1] + step })
    and not @is_white(run.cells[run.cells.size - 1] + step)
}

// A run is settled by its first cell and its direction.
pub proof fn Grid.one_run_starts_here(self, a: Run, b: Run) {
  require @is_run(a) and @is_run(b)
  claim if a.direction == b.direction and a.cells[0] == b.cells[0] { a.cells == b.cells }

  if a.direction == b.direction and a.cells[0] == b.cells[0] {
    prove every i in 0..min(a.cells.size, b.cells.size) { a.cells[i] == b.cells[i] }
  }
}

// Whether these are runs of the grid, with none left out.
pub spec fn Grid.has_runs(self, runs: [Run]) -> Bool {
  (every run in runs { @is_run(run) })
    and @covers(runs, :across, @size())
    and @covers(runs, :down, @size())
}

// Whether the list has every run in this direction that starts before cell `end`.
pub spec fn Grid.covers(self, runs: [Run], direction: Direction, end: Size) -> Bool {
  every cell in 0..end {
    if @starts_run(cell, direction) {
      any run in runs { run.direction == direction and run.cells.first() == cell }
    }
  }
}

// Every white cell is in one of the runs in each direction.
pub proof fn Grid.lies_in_a_run(self, runs: [Run], cell: Size, direction: Direction) {
  require @has_runs(runs), @is_white(cell)
  claim any run in runs { run.direction == direction and run.cells.has(cell) }
  decreases cell

  if not @starts_run(cell, direction) { @lies_in_a_run(runs, cell - @step(direction), direction) }
}

pub fn Grid.runs(self) -> List<Run> {
  claim @has_runs(result)

  var runs = List<Run>()
  for cell in 0..@size() {
    // Every run that starts before this cell has been listed.
    invariant @covers(runs, :across, cell) and @covers(runs, :down, cell)

    if @starts_run(cell, :across) { runs.push(@run_from(cell, :across)) }
    if @starts_run(cell, :down) { runs.push(@run_from(cell, :down)) }
  }

  runs
}

fn Grid.run_from(self, start: Size, direction: Direction) -> Run {
  require @starts_run(start, direction)
  claim @is_run(result) and result.direction == direction and result.cells.first() == start

  step = @step(direction)
  var cells: List<Size> = [start], last = start
  while @is_white(last + step) {
    invariant cells.size > 0 and cells[0] == start and cells[cells.size - 1] == last

    last += step
    cells.push(last)
  }

  Run { direction, cells }
}
