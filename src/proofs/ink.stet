// Why each step in ink follows from those before it, and writes the right digit.
part of ink

// However the run is filled in, its digits are a combination that's left. So it leaves the digit of
// each cell that's still empty.
proof fn leaves_the_right_digit(
  outlook: Outlook,
  clue: Clue,
  done: [Step],
  filling: [Digit],
  cell: Size,
) {
  require outlook.is_of(clue, done), clues.fills_run(filling, clue), agree_with(done, filling)
  require clue.run.cells.has(cell), not is_filled(cell, done)
  claim outlook.leaves.has(filling[cell])

  combinations.none_is_missed(filling, clue.run.cells, clue.total)
  spec set = combinations.digits_in(filling, clue.run.cells)
  prove is_left(set, outlook.total, outlook.length, outlook.written) and set.has(filling[cell])
}

// However just its two runs are filled in, a first step's cell has its digit.
pub proof fn Step.is_forced(self, crossing: Crossing, given: [Clue]) {
  require @is_first_at(crossing, given)
  require crossing.finds(given, @cell, :across), crossing.finds(given, @cell, :down)
  claim every filling: Filling {
    if clues.fills_run(filling, given[crossing.across])
        and clues.fills_run(filling, given[crossing.down]) {
      clues.digit_at(filling, @cell) == @digit
    }
  } by {
    leaves_the_right_digit(@across, given[crossing.across], [], filling, @cell)
    leaves_the_right_digit(@down, given[crossing.down], [], filling, @cell)
  }
}

proof fn runs_are_filled(grid: Grid, given: [Clue], filling: [Digit]) {
  require clues.belong_to(grid, given), clues.fits(grid, given, filling)
  claim every clue in given { clues.fills_run(filling, clue) }
}

proof fn steps_are_right(steps: [Step], grid: Grid, given: [Clue], filling: [Digit]) {
  require clues.belong_to(grid, given), clues.fits(grid, given, filling)
  require all_follow(steps, grid, given)
  claim agree_with(steps, filling)
  decreases steps.size

  if steps.last() is some(step) {
    spec done = steps[..steps.size - 1]

    steps_are_right(done, grid, given, filling)
    runs_are_filled(grid, given, filling)
    prove every clue in given {
      if clue.run.cells.has(step.cell) and step.across.is_of(clue, done) {
        step.across.leaves.has(filling[step.cell])
      }
    } by {
      leaves_the_right_digit(step.across, clue, done, filling, step.cell)
    }

    // The run down leaves the right digit too, so it's the one that they have in common.
    prove every clue in given {
      if clue.run.cells.has(step.cell) and step.down.is_of(clue, done) {
        step.down.leaves.has(filling[step.cell])
      }
    } by {
      // The reason is the same as for the run across.
      leaves_the_right_digit(step.down, clue, done, filling, step.cell)
    }
  }
}

proof fn one_more_step(done: [Step], step: Step, grid: Grid, given: [Clue]) {
  claim if all_follow(done, grid, given) and step.follows(grid, given, done) {
    all_follow(done + [step], grid, given)
  }

  claim every cell: Size {
    is_filled(cell, done + [step]) == (is_filled(cell, done) or cell == step.cell)
  }
}

spec fn Outlook.is_after(self, before: Outlook, clue: Clue, step: Step) -> Bool {
  if clue.run.cells.has(step.cell) {
    @total == clue.total
      and @length == clue.run.cells.size
      and @written == before.written.union(Digits.only(step.digit))
  } else {
    self == before
  }
}

spec fn Step.is_offered(self, crossings: [Crossing], outlooks: [Outlook]) -> Bool {
  @cell < crossings.size
    and outlooks.get(crossings[@cell].across) == @across
    and outlooks.get(crossings[@cell].down) == @down
    and @across.leaves.intersection(@down.leaves).single() == @digit
}

proof fn offer_follows(
  step: Step,
  grid: Grid,
  given: [Clue],
  done: [Step],
  crossings: [Crossing],
  outlooks: [Outlook],
) {
  require step.is_offered(crossings, outlooks), are_of(outlooks, given, done)
  require grid.is_white(step.cell), not is_filled(step.cell, done)
  require crossings[step.cell].finds(given, step.cell, :across),
    crossings[step.cell].finds(given, step.cell, :down)
  claim step.follows(grid, given, done)
}

// Whether the set has just the digit that a step wrote in the cell, or 0 if none did.
spec fn shows_digit(set: Digits, cell: Size, done: [Step]) -> Bool {
  if is_filled(cell, done) {
    any step in done { step.cell == cell and set == Digits.only(step.digit) }
  } else {
    set == Digits.only(0)
  }
}

spec fn are_of(outlooks: [Outlook], given: [Clue], done: [Step]) -> Bool {
  outlooks.size == given.size and every index, clue in given { outlooks[index].is_of(clue, done) }
}
