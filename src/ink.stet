// Works a puzzle with a pen and no pencil marks. A step fills an empty cell whose two runs leave
// exactly one digit in common, and nothing else counts.
part proofs/ink

import ./clues { Clue, Crossing, Filling }
import ./combinations
import ./digits { Digit, Digits, allows }
import ./grid { Grid }

const seconds_per_step = 9
const seconds_per_combination = 3

// What a reader can tell about one run, from its total and the digits that are written in it.
pub type Outlook {
  total: Int,
  length: Size,
  written: Digits,
  pub readonly combinations_left: Size,
  pub readonly leaves: Digits,
}
  // A run leaves the digits of its combinations left, less those that are written in it.
  claim every digit: Digit {
    @leaves.has(digit)
      == (not @written.has(digit)
        and any set: Digits { is_left(set, @total, @length, @written) and set.has(digit) })
  }
  claim 0 <= @total <= 45 and @length <= 9
  claim @combinations_left
    == combinations.making(@total, @length).count(set => is_left(set, @total, @length, @written))

// Whether these digits make the total in this length, and include all that are written.
spec fn is_left(set: Digits, total: Int, length: Size, written: Digits) -> Bool {
  not set.has(0) and set.size() == length and set.total() == total and every digit: Digit {
    if written.has(digit) { set.has(digit) }
  }
}

// Whether it has this run's total and length, and just the digits that these steps wrote in it.
spec fn Outlook.is_of(self, clue: Clue, done: [Step]) -> Bool {
  @total == clue.total and @length == clue.run.cells.size and every digit: Digit {
    @written.has(digit)
      == any step in done { step.digit == digit and clue.run.cells.has(step.cell) }
  }
}

// The outlooks are from just before the digit is written.
pub data Step { cell: Size, digit: Digit, across: Outlook, down: Outlook }

// Whether this is a step in ink, once the others are done.
spec fn Step.follows(self, grid: Grid, given: [Clue], done: [Step]) -> Bool {
  grid.is_white(@cell)
    and not is_filled(@cell, done)
    and (any clue in given {
      clue.passes_through(@cell, :across) and @across.is_of(clue, done)
    })
    and (any clue in given {
      clue.passes_through(@cell, :down) and @down.is_of(clue, done)
    })
    and every digit: Digit {
      (@across.leaves.has(digit) and @down.leaves.has(digit)) == (digit == @digit)
    }
}

spec fn is_filled(cell: Size, done: [Step]) -> Bool {
  any step in done { step.cell == cell }
}

spec fn all_follow(steps: [Step], grid: Grid, given: [Clue]) -> Bool {
  every at, step in steps { step.follows(grid, given, steps[..at]) }
}

spec fn agree_with(steps: [Step], filling: [Digit]) -> Bool {
  every step in steps { clues.digit_at(filling, step.cell) == step.digit }
}

// Whether each step follows from those before it, and between them they write the whole answer.
pub spec fn finishes(steps: [Step], grid: Grid, given: [Clue], answer: [Digit]) -> Bool {
  all_follow(steps, grid, given) and agree_with(steps, answer) and every cell: Size {
    if grid.is_white(cell) { is_filled(cell, steps) }
  }
}

fn Step.combinations_left(self) -> Int { @across.combinations_left + @down.combinations_left }

pub data Working {
  steps: List<Step>,
  empty: List<Size>,    // the white cells that are left when no step is on offer
  marks: List<Digits>,  // each cell's digit, or if it's empty, those that both its runs leave
}

pub fn Working.seconds(self) -> Int {
  @steps.sum(step => seconds_per_step + seconds_per_combination * step.combinations_left())
}

// Whether each step follows from those before it, and `empty` has the white cells that none fills.
spec fn is_progress(steps: [Step], empty: [Size], grid: Grid, given: [Clue]) -> Bool {
  all_follow(steps, grid, given) and every cell: Size {
    empty.has(cell) == (grid.is_white(cell) and not is_filled(cell, steps))
  }
}

pub fn work(grid: Grid, given: [Clue]) -> Working {
  spec has_its_clues = clues.belong_to(grid, given)
  claim if has_its_clues { is_progress(result.steps, result.empty, grid, given) }

  // No digit ever has to be crossed out, since each is in every filling that fits.
  claim every filling: Filling {
    if has_its_clues and clues.fits(grid, given, filling) {
      agree_with(result.steps, filling) and allows(result.marks, filling)
    }
  }

  claim every cell in result.empty {
    cell < result.marks.size and result.marks[cell].single() is none
  }

  crossings = clues.by_cell(grid, given)
  var outlooks = given.map(clue => look_at(clue, Digits.empty()))
  var steps = List<Step>(), empty = grid.white_cells()
  while easiest(on_offer(empty, crossings, outlooks)) is some(step) {
    invariant are_of(outlooks, given, steps)
    invariant if has_its_clues { is_progress(steps, empty, grid, given) }

    prove if has_its_clues { step.follows(grid, given, steps) }

    proof one_more_step(steps, step, grid, given)
    write(step, given, edit outlooks)
    empty.retain(cell => cell != step.cell)
    steps.push(step)
  }

  marks = marks_after(steps, empty, crossings, outlooks)
  prove every filling: Filling {
    if has_its_clues and clues.fits(grid, given, filling) {
      agree_with(steps, filling) and allows(marks, filling)
    }
  } by {
    steps_are_right(steps, grid, given, filling)
    prove every cell in empty { in_common(crossings[cell], outlooks).has(filling[cell]) } by {
      spec (across, down) = (crossings[cell].across, crossings[cell].down)
      runs_are_filled(grid, given, filling)
      leaves_the_right_digit(outlooks[across], given[across], steps, filling, cell)
      leaves_the_right_digit(outlooks[down], given[down], steps, filling, cell)
    }

    prove every cell in 0..marks.size { marks[cell].has(filling[cell]) }
  }

  Working { steps, empty, marks }
}

fn marks_after(
  steps: [Step],
  empty: [Size],
  crossings: [Crossing],
  outlooks: [Outlook],
) -> List<Digits> {
  claim result.size == crossings.size
  claim every cell in empty {
    cell < result.size and result[cell] == in_common(crossings[cell], outlooks)
  }

  claim every cell in 0..result.size { empty.has(cell) or shows_digit(result[cell], cell, steps) }

  var marks = List.filled(crossings.size, Digits.only(0))
  for at, step in steps {
    invariant every cell in 0..marks.size { shows_digit(marks[cell], cell, steps[..at]) }

    marks[step.cell] = Digits.only(step.digit)
  }

  for cell in empty { marks[cell] = in_common(crossings[cell], outlooks) }
  marks
}

// Brings the outlooks of the step's two runs up to date.
fn write(step: Step, given: [Clue], edit outlooks: [Outlook]) {
  require outlooks.size == given.size
  claim every index, clue in given { outlooks[index].is_after((old outlooks)[index], clue, step) }

  for index, clue in given {
    if clue.run.cells.has(step.cell) {
      outlooks[index] = look_at(clue, outlooks[index].written.union(Digits.only(step.digit)))
    }
  }
}

// Whether each of these could be the first step, and each is in another cell.
pub spec fn are_first_steps(steps: [Step], grid: Grid, given: [Clue]) -> Bool {
  rises(steps.map(step => step.cell)) and every step in steps { step.follows(grid, given, []) }
}

// Whether the two runs of this crossing, with nothing written in them, share just the step's digit.
pub spec fn Step.is_first_at(self, crossing: Crossing, given: [Clue]) -> Bool {
  (given.get(crossing.across) is some(across) and @across.is_of(across, []))
    and (given.get(crossing.down) is some(down) and @down.is_of(down, []))
    and @across.leaves.intersection(@down.leaves).single() == @digit
}

spec fn rises(cells: [Size]) -> Bool {
  every i in 0..cells.size {
    every j in 0..i { cells[j] < cells[i] }
  }
}

// The steps that are on offer before anything is written.
pub fn first_steps(grid: Grid, given: [Clue]) -> List<Step> {
  claim if clues.belong_to(grid, given) { are_first_steps(result, grid, given) }
  claim every step in result {
    grid.is_white(step.cell) and step.is_first_at(clues.by_cell(grid, given)[step.cell], given)
  }

  crossings = clues.by_cell(grid, given)
  outlooks = given.map(clue => look_at(clue, Digits.empty()))
  offers = on_offer(grid.white_cells(), crossings, outlooks)
  prove every step in offers {
    if clues.belong_to(grid, given) { step.follows(grid, given, []) }
  } by {
    offer_follows(step, grid, given, [], crossings, outlooks)
  }

  offers
}

fn on_offer(empty: [Size], crossings: [Crossing], outlooks: [Outlook]) -> List<Step> {
  claim every step in result {
    empty.has(step.cell) and step.is_offered(crossings, outlooks)
  }

  claim if result.is_empty() {
    every cell in empty { in_common(crossings[cell], outlooks).single() is none }
  }

  claim if rises(empty) { rises(result.map(step => step.cell)) }

  var offers = List<Step>()
  for at, cell in empty {
    invariant every step in offers {
      empty[..at].has(step.cell) and step.is_offered(crossings, outlooks)
    }

    invariant if rises(empty) { rises(offers.map(step => step.cell)) }

    crossing = crossings[cell]
    digit = in_common(crossing, outlooks).single() else continue
    offers.push(Step {
      cell,
      digit,
      across: outlooks[crossing.across],
      down: outlooks[crossing.down],
    })
  }

  offers
}

fn in_common(crossing: Crossing, outlooks: [Outlook]) -> Digits {
  outlooks[crossing.across].leaves.intersection(outlooks[crossing.down].leaves)
}

// Cells are numbered row by row, so the last tie goes to the top row and then the leftmost column.
pub fn easiest(offers: [Step]) -> Step? {
  offers.min_by(
    step => (step.combinations_left(), step.across.length + step.down.length, step.cell)
  )
}

pub fn look_at(clue: Clue, written: Digits) -> Outlook {
  claim result.total == clue.total and result.length == clue.run.cells.size
  claim result.written == written

  length = clue.run.cells.size
  ways = combinations.making(clue.total, length)
  var combinations_left: Size = 0, usable = Digits.empty()
  for at, combination in ways {
    invariant every digit: Digit {
      usable.has(digit)
        == any set in ways[..at] { is_left(set, clue.total, length, written) and set.has(digit) }
    }

    invariant combinations_left
      == ways[..at].count(set => is_left(set, clue.total, length, written))

    if combination.includes(written) {
      combinations_left += 1
      usable = usable.union(combination)
    }
  }

  leaves = usable.difference(written)
  Outlook { total: clue.total, length, written, combinations_left, leaves }
}

// Explains each step in a line, and then says whether they finish the puzzle.
pub fn Working.text(self, grid: Grid) -> Text {
  var lines = ""
  for index, step in @steps {
    place = "Row {grid.row(step.cell)}, column {grid.column(step.cell)}"
    across = "{step.across.total} across leaves {spaced(step.across.leaves)}"
    down = "{step.down.total} down leaves {spaced(step.down.leaves)}"
    lines.add("{index + 1}. {place}: {across}; {down}; write {step.digit}.\n")
  }

  if @empty.is_empty() { return lines + "Solved in ink.\n" }
  lines + "No more steps in ink. Cells left: {@empty.size}.\n"
}

fn spaced(set: Digits) -> Text { set.list().map(digit => "{digit}").join(" ") }
