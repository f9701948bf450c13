// Works a puzzle as a commuter would: one run at a time, the easiest first, and never by guessing.
// That shows where a reader would get stuck, and roughly how long the puzzle takes.
part proofs/pencil

import ./attempt { Attempt }
import ./clues { Clue, Filling, fills_run }
import ./combinations
import ./digits { Digit, Digits, allows }
import ./grid { Grid }

// These times are estimates. Only a look that strikes something out is counted, so they include
// the time to find it.
const seconds_per_look = 6
const seconds_per_combination = 3
const seconds_per_digit_written = 3

// What the reader knows about one run.
data Progress { combinations_left: Int, needs_a_look: Bool }

// Some filling has to fit the clues.
pub fn work(grid: Grid, given: [Clue]) -> Attempt {
  // The reader never guesses: a digit that's struck out is in no filling that fits.
  claim every filling: Filling {
    if is_solution(grid, given, filling) { allows(result.marks, filling) }
  }

  var marks =
    grid.white.map(is_white => if is_white { Digits.one_to_nine() } else { Digits.only(0) })
  var progress = given.map(clue => Progress {
    combinations_left: combinations.making(clue.total, clue.run.cells.size).size,
    needs_a_look: true,
  })

  var seconds = 0
  clues_at = clues.by_cell(grid, given)
  while easiest(progress) is some(index) {
    invariant every filling: Filling {
      if is_solution(grid, given, filling) { allows(marks, filling) }
    }

    cells = given[index].run.cells
    finding = look_at(given[index], marks)
    var has_helped = false
    for at, cell in cells {
      if finding.marks[at] == marks[cell] { continue }
      has_helped = true
      marks[cell] = finding.marks[at]
      if marks[cell].size() == 1 { seconds += seconds_per_digit_written }
      progress[clues_at[cell].across].needs_a_look = true
      progress[clues_at[cell].down].needs_a_look = true
    }

    if has_helped {
      seconds += seconds_per_look + seconds_per_combination * finding.combinations_left
    }

    progress[index] = Progress { combinations_left: finding.combinations_left, needs_a_look: false }
  }

  Attempt { marks, seconds }
}

spec fn is_solution(grid: Grid, given: [Clue], filling: [Digit]) -> Bool {
  clues.fills(grid, filling) and every clue in given { fills_run(filling, clue) }
}

fn easiest(progress: [Progress]) -> Size? {
  var best: Size? = none, fewest = Int.max_value()
  for index, run in progress {
    if run.needs_a_look and run.combinations_left < fewest {
      (best, fewest) = (index, run.combinations_left)
    }
  }

  best
}

// The marks of one run's cells, in order. No run has more than nine.
type RunMarks = [Digits; 9]

data Finding { marks: RunMarks, combinations_left: Int }

// Keeps each mark that has a place in one of the run's combinations.
fn look_at(clue: Clue, marks: [Digits]) -> Finding {
  // It strikes out only what this one run rules out.
  claim every filling: Filling {
    if allows(marks, filling) and fills_run(filling, clue) {
      keeps_run(result.marks, filling, clue)
    }
  }

  cells = clue.run.cells
  var finding = Finding { marks: [Digits.empty(); 9], combinations_left: 0 }
  ways = combinations.making(clue.total, cells.size)
  prove every filling: Filling {
    if fills_run(filling, clue) { ways.has(combinations.digits_in(filling, cells)) }
  } by {
    combinations.none_is_missed(filling, cells, clue.total)
  }

  for index, combination in ways {
    invariant every filling: Filling {
      if allows(marks, filling)
          and fills_run(filling, clue)
          and ways[..index].has(combinations.digits_in(filling, cells)) {
        keeps_run(finding.marks, filling, clue)
      }
    }

    var places = [Digits.empty(); 9]
    for at, cell in cells { places[at] = marks[cell].intersection(combination) }

    spec before = places[..cells.size]
    is_possible = place(combination, edit places[..cells.size])
    prove every filling: Filling {
      if allows(marks, filling)
          and fills_run(filling, clue)
          and combination == combinations.digits_in(filling, cells) {
        is_possible and keeps_run(places, filling, clue)
      }
    } by {
      spec order = cells.map(cell => filling[cell])
      prove is_order(order, combination, before)
      prove is_possible and allows(places[..cells.size], order)
    }

    if not is_possible { continue }
    finding.combinations_left += 1
    for at in 0..cells.size { finding.marks[at] = finding.marks[at].union(places[at]) }
  }

  finding
}

// Supposes that the run holds this combination, and applies two rules: a digit that's written in
// one cell is in no other, and a digit with only one place goes there. Returns false if a cell or a
// digit is left out.
fn place(combination: Digits, edit places: [Digits]) -> Bool {
  claim every order: List<Digit> {
    if is_order(order, combination, old places) { result and allows(places, order) }
  }

  loop {
    invariant every order: List<Digit> {
      if is_order(order, combination, old places) { is_order(order, combination, places) }
    }

    var written = Digits.empty(), seen = Digits.empty(), seen_twice = Digits.empty()
    for at, set in places {
      // Both rules rest on this tally.
      invariant is_tally(places[..at], written, seen, seen_twice)

      if set.is_empty() { return false }
      if set.size() == 1 {
        proof nothing_is_written_twice(combination, places, at, written, seen, seen_twice)
        if not written.intersection(set).is_empty() { return false }
        written = written.union(set)
      }

      seen_twice = seen_twice.union(seen.intersection(set))
      seen = seen.union(set)
    }

    proof both_rules_hold(combination, places, written, seen, seen_twice)
    if seen != combination { return false }

    spec before = places
    var has_changed = false
    for at, edit set in places {
      invariant every i in at..places.size { places[i] == before[i] }
      invariant every order: List<Digit> {
        if is_order(order, combination, before) { is_order(order, combination, places) }
      }

      if set.size() == 1 { continue }
      only_here = set.difference(seen_twice)
      if only_here.size() > 1 { return false }
      narrowed = if only_here.is_empty() { set.difference(written) } else { only_here }
      if narrowed != set { has_changed = true }
      set = narrowed
    }

    if not has_changed { return true }
  }
}
