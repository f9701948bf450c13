// The complete check: a search of all fillings for one that fits as well as the intended answer.
//
// It keeps marks, the digits that each cell might still hold. It strikes out those that one run
// rules out, and where that isn't enough, it tries a cell both with and without a digit.
import ./clues { Clue, Filling, digit_at, fits, meets }
import ./digits { Digit, Digits }
import ./grid { Grid }

// Returns a filling other than `answer` that fits the clues.
pub fn find_rival(grid: Grid, given: [Clue], answer: [Digit]) -> Filling? {
  require answer.size == grid.size()
  claim if result is some(rival) { fits(grid, given, rival) and rival != answer }
  claim if result is none {
    every filling: Filling {
      if fits(grid, given, filling) { filling == answer }
    }
  }

  marks = grid.white.map(is_white => if is_white { Digits.one_to_nine() } else { Digits.only(0) })
  find_rival_within(grid, given, answer, marks, List.filled(marks.size, Digits.empty()))
}

// `settled` is the marks as they were when every run was last looked at.
fn find_rival_within(
  grid: Grid,
  given: [Clue],
  answer: [Digit],
  take marks: List<Digits>,
  settled: [Digits],
) -> Filling? {
  claim if result is some(rival) { fits(grid, given, rival) and rival != answer }
  claim if result is none {
    every filling: Filling {
      if fits(grid, given, filling) and digits.allows(old marks, filling) { filling == answer }
    }
  }

  if not narrow(given, edit marks, settled) { return none }
  cell = narrowest_open_cell(marks) else {
    only = marks.map(set => set.single() else panic("a cell that isn't open has one digit"))
    return if only != answer and clues.check(grid, given, only) { only } else { none }
  }

  // Trying the answer's digit first leads to a rival that differs from it in few cells.
  digit = if marks[cell].has(answer[cell]) {
    answer[cell]
  } else {
    marks[cell].lowest() else return none
  }

  var with_digit = copy marks, without_digit = copy marks
  with_digit[cell] = Digits.only(digit)
  without_digit[cell] = marks[cell].difference(Digits.only(digit))

  // This is why the search is complete: no filling falls between the two branches.
  prove every filling: Filling {
    if digits.allows(marks, filling) {
      digits.allows(with_digit, filling) or digits.allows(without_digit, filling)
    }
  }

  find_rival_within(grid, given, answer, with_digit, marks)
    else find_rival_within(grid, given, answer, without_digit, marks)
}

fn narrowest_open_cell(marks: [Digits]) -> Size? {
  var best: Size? = none, fewest = 11
  for cell, set in marks {
    if set.size() != 1 and set.size() < fewest { (best, fewest) = (cell, set.size()) }
  }

  best
}

// Strikes out digits until no run rules out any more. Returns false if no filling is left.
fn narrow(given: [Clue], edit marks: [Digits], settled: [Digits]) -> Bool {
  claim every filling: Filling {
    if digits.allows(old marks, filling) and meets_all(filling, given) {
      result and digits.allows(marks, filling)
    }
  }

  var seen = copy settled
  while seen != marks {
    invariant every filling: Filling {
      if digits.allows(old marks, filling) and meets_all(filling, given) {
        digits.allows(marks, filling)
      }
    }

    before = copy marks
    for clue in given {
      if clue.run.cells.all(cell => marks[cell] == seen[cell]) { continue }
      if not narrow_run(clue.run.cells, clue.total, edit marks) { return false }
    }

    seen = before
  }

  true
}

spec fn meets_all(filling: [Digit], given: [Clue]) -> Bool {
  every clue in given { meets(filling, clue.run.cells, clue.total) }
}

fn narrow_run(cells: [Size], total: Int, edit marks: [Digits]) -> Bool {
  claim every filling: Filling {
    if digits.allows(old marks, filling) and meets(filling, cells, total) {
      result and digits.allows(marks, filling)
    }
  }

  for at, cell in cells {
    invariant every filling: Filling {
      if digits.allows(old marks, filling) and meets(filling, cells, total) {
        digits.allows(marks, filling)
      }
    }

    marks[cell] = possible_digits(cells, total, marks, at)
    if marks[cell].is_empty() { return false }
  }

  true
}

// The digits for one cell of a run that leave the other cells a way to make up the total.
fn possible_digits(cells: [Size], total: Int, marks: [Digits], at: Size) -> Digits {
  require at < cells.size
  claim every filling: Filling {
    if digits.allows(marks, filling) and meets(filling, cells, total) {
      result.has(filling[cells[at]])
    }
  }

  var others = copy cells, possible = Digits.empty()
  cell = others.remove(at)

  for digit in 0..10 {
    invariant every filling: Filling {
      if digits.allows(marks, filling) and meets(filling, cells, total) and filling[cell] < digit {
        possible.has(filling[cell])
      }
    }

    if marks[cell].has(digit) and can_complete(others, total - digit, marks, Digits.only(digit)) {
      possible = possible.union(Digits.only(digit))
    }
  }

  possible
}

// These cells make up the total, with different digits that aren't used yet.
spec fn completes(filling: [Digit], cells: [Size], total: Int, used: Digits) -> Bool {
  meets(filling, cells, total) and every cell in cells { not used.has(filling[cell]) }
}

fn can_complete(cells: [Size], total: Int, marks: [Digits], used: Digits) -> Bool {
  claim every filling: Filling {
    if digits.allows(marks, filling) and completes(filling, cells, total, used) { result }
  }

  cell = cells.first() else return total == 0
  if total < 0 or total > 9 * cells.size { return false }

  free = marks[cell].difference(used)
  for digit in 0..10 {
    invariant every filling: Filling {
      if digits.allows(marks, filling) and completes(filling, cells, total, used) {
        filling[cell] >= digit
      }
    }

    if free.has(digit)
        and can_complete(cells[1..], total - digit, marks, used.union(Digits.only(digit))) {
      return true
    }
  }

  false
}
