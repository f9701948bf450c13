// Why it's enough to look at whole runs for a line of white cells that's too long.
part of pattern

proof fn short_runs_have_short_lines(grid: Grid, runs: [Run], longest: Size) {
  require grid.has_runs(runs), every run in runs { run.cells.size <= longest }
  claim has_no_line_over(grid, longest)

  prove every line: Run {
    if is_white_line(grid, line) and line.cells.size > 0 { line.cells.size <= longest }
  } by {
    grid.lies_in_a_run(runs, line.cells[0], line.direction)
    prove every run in runs {
      every at, cell in run.cells {
        if run.direction == line.direction and cell == line.cells[0] { line.cells.size <= longest }
      }
    } by {
      line_ends_with_its_run(grid, line, run, at)
    }
  }
}

proof fn line_ends_with_its_run(grid: Grid, line: Run, run: Run, at: Size) {
  require is_white_line(grid, line), grid.is_run(run), run.direction == line.direction
  require at < run.cells.size and line.cells.first() == run.cells[at]
  claim at + line.cells.size <= run.cells.size

  prove every i in 0..line.cells.size {
    at + i < run.cells.size and run.cells[at + i] == line.cells[i]
  }
}
