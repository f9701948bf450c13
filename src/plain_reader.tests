// A slow, plain version of the reader in pencil.stet. It has its own combinations, marks and times,
// so that one slip can't change both.
import ./clues { Clue }
import ./grid { Grid }

// The digits that each cell might hold, in rising order.
type Marks = List<List<Int>>

pub data Reading { marks: Marks, seconds: Int }

const one_to_nine: List<Int> = [1, 2, 3, 4, 5, 6, 7, 8, 9]

pub fn solve(grid: Grid, given: [Clue]) -> Reading {
  var marks: Marks = grid.white.map(is_white => if is_white { copy one_to_nine } else { [0] })
  var ways = given.map(clue => sums(clue.total, clue.run.cells.size, 1))
  var waiting = List.filled_by(given.size, index => index)
  var looks = 0, combinations_weighed = 0
  while waiting.find_min_by(index => (ways[index].size, index)) is some(turn) {
    index = waiting.remove(turn)
    cells = given[index].run.cells
    before: Marks = cells.map(cell => marks[cell])
    ways[index].retain(way => arrange(way, before) is not none)
    arranged = ways[index].filter_map(way => arrange(way, before))
    for at, cell in cells {
      marks[cell] = before[at].filter(digit => arranged.any(run => run[at].has(digit)))
      if marks[cell] == before[at] { continue }
      for other, clue in given {
        if other != index and clue.run.cells.has(cell) { waiting.push_unique(other) }
      }
    }

    if cells.map(cell => marks[cell]) != before {
      looks += 1
      combinations_weighed += arranged.size
    }
  }

  written = marks.count(digits => digits.size == 1 and digits != [0])
  Reading { marks, seconds: 6 * looks + 3 * combinations_weighed + 3 * written }
}

// The rising lists of `length` digits, from `lowest` up, that make the total.
pub fn sums(total: Int, length: Size, lowest: Int) -> List<List<Int>> {
  if length == 0 {
    return if total == 0 { [[]] } else { [] }
  }

  var found = List<List<Int>>()
  for digit in lowest..10 {
    for rest in sums(total - digit, length - 1, digit + 1) { found.push([digit] + rest) }
  }

  found
}

// What's left of a run's marks if it holds these digits, or none if it's seen that it can't.
fn arrange(way: [Int], run: Marks) -> Marks? {
  var marks = run.map(digits => digits.filter(digit => way.has(digit))), before = Marks()
  while marks != before {
    before = marks
    for digit in way {
      // A digit with only one place goes there.
      first = try marks.find_where(digits => digits.has(digit))
      if marks.count(digits => digits.has(digit)) == 1 { marks[first] = [digit] }

      // A digit that's written in one cell is in no other.
      home = marks.find_where(digits => digits == [digit]) else continue
      for at in 0..marks.size {
        if at != home { marks[at].retain(other => other != digit) }
      }
    }
  }

  if marks.any(digits => digits.is_empty()) { none } else { marks }
}
