// Why the reader's two rules never strike out a digit that could be right.
part of pencil

// Whether the marks of a run's cells still have the filling's digits.
spec fn keeps_run(marks: RunMarks, filling: [Digit], clue: Clue) -> Bool {
  every at, cell in clue.run.cells {
    at < 9 and cell < filling.size and marks[at].has(filling[cell])
  }
}

// Whether this is an order of the combination that the places allow. They hold no other digits.
spec fn is_order(order: [Digit], combination: Digits, places: [Digits]) -> Bool {
  allows(places, order)
    and (every i in 0..order.size {
      every j in 0..i { order[i] != order[j] }
    })
    and (every digit: Digit { combination.has(digit) == order.has(digit) })
    and every set in places {
      every digit: Digit {
        if set.has(digit) { combination.has(digit) }
      }
    }
}

// `seen` is the digits that have a place. Each one in `written` has a cell to itself, and each one
// with two places is in `seen_twice`.
spec fn is_tally(places: [Digits], written: Digits, seen: Digits, seen_twice: Digits) -> Bool {
  (every digit: Digit {
    seen.has(digit) == any set in places { set.has(digit) }
  })
    and (every digit: Digit {
      if written.has(digit) {
        any set in places { set.size() == 1 and set.has(digit) }
      }
    })
    and every digit: Digit {
      every i in 0..places.size {
        every j in 0..i {
          if places[i].has(digit) and places[j].has(digit) { seen_twice.has(digit) }
        }
      }
    }
}

proof fn nothing_is_written_twice(
  combination: Digits,
  places: [Digits],
  at: Size,
  written: Digits,
  seen: Digits,
  seen_twice: Digits,
) {
  require at < places.size and places[at].size() == 1
  require is_tally(places[..at], written, seen, seen_twice)
  claim every order: List<Digit> {
    if is_order(order, combination, places) { written.intersection(places[at]).is_empty() }
  } by {
    written_digits_are_right(places, order)
    prove not written.has(order[at])
  }
}

proof fn written_digits_are_right(places: [Digits], order: [Digit]) {
  require allows(places, order)
  claim every at, set in places {
    if set.size() == 1 {
      every digit: Digit { set.has(digit) == (digit == order[at]) }
    }
  }
}

proof fn both_rules_hold(
  combination: Digits,
  places: [Digits],
  written: Digits,
  seen: Digits,
  seen_twice: Digits,
) {
  require is_tally(places, written, seen, seen_twice)
  claim every order: List<Digit> {
    if is_order(order, combination, places) { seen == combination }
  } by {
    seen.equals_by_digits(combination)
  }

  claim every order: List<Digit> {
    if is_order(order, combination, places) {
      every at, set in places {
        if set.size() != 1 { not written.has(order[at]) }
      }
    }
  }

  claim every order: List<Digit> {
    every at, set in places {
      if is_order(order, combination, places) { is_at_most(set.difference(seen_twice), order[at]) }
    }
  } by {
    prove every digit: Digit {
      if set.difference(seen_twice).has(digit) { digit == order[at] }
    } by {
      prove order.has(digit)
    }

    set.difference(seen_twice).size_shows_if_alone(order[at])
  }
}

spec fn is_at_most(set: Digits, only: Digit) -> Bool {
  set.size() <= 1 and (set.is_empty() or set.has(only))
}
