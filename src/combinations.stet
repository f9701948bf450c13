// The sets of different digits that make each total, as printed in the back of a puzzle book.
import ./clues { digit_at, meets }
import ./digits { Digit, Digits }

const totals_per_length = 46

type Table { by_length_and_total: List<List<Digits>> }
  claim every index, sets in @by_length_and_total {
    are_all_making(sets, index % totals_per_length, index / totals_per_length)
  }

const all: Table = tabulate()

fn tabulate() -> Table {
  by_length_and_total = List.filled_by(10 * totals_per_length, index => {
    work_out(index % totals_per_length, index / totals_per_length)
  })

  Table { by_length_and_total }
}

fn work_out(total: Int, length: Int) -> List<Digits> {
  claim are_all_making(result, total, length)

  Digits.all_sets().filter(set => set.size() == length and set.total() == total)
}

// Whether these are all the sets of `length` digits from 1 to 9 that make the total, and no others.
spec fn are_all_making(sets: [Digits], total: Int, length: Int) -> Bool {
  every set: Digits {
    sets.has(set) == (not set.has(0) and set.size() == length and set.total() == total)
  }
}

pub fn making(total: Int, length: Size) -> [Digits] {
  require 0 <= total < totals_per_length and length <= 9
  claim are_all_making(result, total, length)

  all.by_length_and_total[length * totals_per_length + total]
}

// However a run is filled in by the rules, its digits are one of the listed combinations.
pub proof fn none_is_missed(filling: [Digit], cells: [Size], total: Int) {
  require meets(filling, cells, total), every cell in cells { filling[cell] != 0 }
  claim 0 <= total < totals_per_length and cells.size <= 9
  claim making(total, cells.size).has(digits_in(filling, cells))

  run_is_a_combination(filling, cells, total)
}

pub spec fn digits_in(filling: [Digit], cells: [Size]) -> Digits {
  claim every digit: Digit {
    result.has(digit) == any cell in cells { digit_at(filling, cell) == digit }
  }

  cell = cells.first() else return Digits.empty()
  digits_in(filling, cells[1..]).union(Digits.only(digit_at(filling, cell)))
}

proof fn run_is_a_combination(filling: [Digit], cells: [Size], total: Int) {
  require meets(filling, cells, total)
  claim digits_in(filling, cells).size() == cells.size
    and digits_in(filling, cells).total() == total

  if cells.first() is some(cell) {
    run_is_a_combination(filling, cells[1..], total - filling[cell])
    digits_in(filling, cells[1..]).grows_by(filling[cell])
  }
}

expect making(16, 2).map(set => set.list()) == [[7, 9]]
expect making(8, 3).map(set => set.list()) == [[1, 3, 4], [1, 2, 5]]
expect making(45, 9) == [Digits.one_to_nine()]
expect making(20, 4).size == 12
expect making(18, 2).is_empty()

// One that was listed twice would make its total seem harder than it is.
test "each of the 512 sets of digits is listed once" {
  expect all.by_length_and_total.sum(sets => sets.size) == 512
}
