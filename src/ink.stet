// Works a puzzle with a pen and no pencil marks. A step fills an empty cell whose two runs leave
// exactly one digit in common, and nothing else counts.
import ./clues { Clue, Crossing, Filling }
import ./combinations
import ./digits { Digit, Digits }
import ./grid { Grid }

const seconds_per_step = 9
const seconds_per_combination = 3

// What a reader can tell about one run, from its total and the digits that are written in it.
pub data Outlook { total: Int, length: Size, combinations_left: Size, leaves: Digits }

// The outlooks are from just before the digit is written.
pub data Step { cell: Size, digit: Digit, across: Outlook, down: Outlook }

fn Step.combinations_left(self) -> Int { @across.combinations_left + @down.combinations_left }

pub data Working {
  steps: List<Step>,
  empty: List<Size>,       // the white cells that are left when no step is on offer
  possible: List<Digits>,  // each cell's digit, or if it's empty, those that both its runs leave
}

pub fn Working.seconds(self) -> Int {
  @steps.sum(step => seconds_per_step + seconds_per_combination * step.combinations_left())
}

pub fn work(grid: Grid, given: [Clue]) -> Working {
  crossings = clues.by_cell(grid, given)
  var written = List.filled(grid.size(), Digit(0))
  var outlooks = given.map(clue => look_at(clue, written))
  var steps = List<Step>(), empty = grid.white_cells()
  while easiest(on_offer(empty, crossings, outlooks)) is some(step) {
    written[step.cell] = step.digit
    empty.retain(cell => cell != step.cell)
    Crossing { across, down } = crossings[step.cell]
    outlooks[across] = look_at(given[across], written)
    outlooks[down] = look_at(given[down], written)
    steps.push(step)
  }

  var possible = written.map(digit => Digits.only(digit))
  for cell in empty { possible[cell] = in_common(crossings[cell], outlooks) }

  Working { steps, empty, possible }
}

// The steps that are on offer before anything is written.
pub fn first_steps(grid: Grid, given: [Clue]) -> List<Step> {
  blank = List.filled(grid.size(), Digit(0))
  on_offer(grid.white_cells(), clues.by_cell(grid, given), given.map(clue => look_at(clue, blank)))
}

fn on_offer(empty: [Size], crossings: [Crossing], outlooks: [Outlook]) -> List<Step> {
  empty.filter_map(cell => {
    crossing = crossings[cell]
    digit = try in_common(crossing, outlooks).single()
    Step { cell, digit, across: outlooks[crossing.across], down: outlooks[crossing.down] }
  })
}

fn in_common(crossing: Crossing, outlooks: [Outlook]) -> Digits {
  outlooks[crossing.across].leaves.intersection(outlooks[crossing.down].leaves)
}

// Cells are numbered row by row, so the last tie goes to the top row and then the leftmost column.
fn easiest(offers: [Step]) -> Step? {
  offers.min_by(
    step => (step.combinations_left(), step.across.length + step.down.length, step.cell)
  )
}

// An empty cell has 0 in `written`.
fn look_at(clue: Clue, written: [Digit]) -> Outlook {
  var used = Digits.empty()
  for cell in clue.run.cells {
    if written[cell] != 0 { used = used.union(Digits.only(written[cell])) }
  }

  length = clue.run.cells.size
  var combinations_left: Size = 0, usable = Digits.empty()
  for combination in combinations.making(clue.total, length) {
    if used.difference(combination).is_empty() {
      combinations_left += 1
      usable = usable.union(combination)
    }
  }

  Outlook { total: clue.total, length, combinations_left, leaves: usable.difference(used) }
}

// Explains each step in a line, and then says whether they finish the puzzle.
pub fn Working.text(self, grid: Grid) -> Text {
  var lines = ""
  for index, step in @steps {
    place = "Row {grid.row(step.cell)}, column {grid.column(step.cell)}"
    across = "{step.across.total} across leaves {spaced(step.across.leaves)}"
    down = "{step.down.total} down leaves {spaced(step.down.leaves)}"
    lines.add("{index + 1}. {place}: {across}; {down}; write {step.digit}.\n")
  }

  if @empty.is_empty() { return lines + "Solved in ink.\n" }
  lines + "No more steps in ink. Cells left: {@empty.size}.\n"
}

fn spaced(set: Digits) -> Text { set.list().map(digit => "{digit}").join(" ") }
