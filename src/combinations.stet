// The sets of different digits that make each total, as printed in the back of a puzzle book.
import ./digits { Digits }

const totals_per_length = 46

const by_length_and_total: List<List<Digits>> = tabulate()

fn tabulate() -> List<List<Digits>> {
  var sets: List<Digits> = [Digits.empty()]
  for digit in 1..=9 { sets.append(sets.map(set => set.union(Digits.only(digit)))) }

  var lists = List.filled(10 * totals_per_length, List<Digits>())
  for set in sets {
    lists[set.size() * totals_per_length + set.list().sum()].push(set)
  }

  lists
}

pub fn making(total: Int, length: Size) -> [Digits] {
  require 0 <= total < totals_per_length and length <= 9

  by_length_and_total[length * totals_per_length + total]
}

expect making(16, 2).map(set => set.list()) == [[7, 9]]
expect making(8, 3).map(set => set.list()) == [[1, 3, 4], [1, 2, 5]]
expect making(45, 9) == [Digits.one_to_nine()]
expect making(20, 4).size == 12
expect making(18, 2).is_empty()
