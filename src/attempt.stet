// How far a simulated reader gets with a puzzle, in ink or with a pencil, and how long that takes.
import ./digits { Digit, Digits, allows }

// `marks` has the digits that each cell might still hold when the reader can get no further.
pub data Attempt { marks: List<Digits>, seconds: Int }

// The cells that aren't filled in.
pub fn Attempt.open_cells(self) -> List<Size> {
  var cells = List<Size>()
  for cell, set in @marks {
    if set.size() > 1 { cells.push(cell) }
  }

  cells
}

// How many wrong digits haven't been struck out. It's 0 when the puzzle is solved.
pub fn Attempt.doubt(self) -> Int { @marks.sum(set => set.size() - 1) }

// Whether every cell is left with the answer's digit and no other.
pub spec fn Attempt.ends_with(self, answer: [Digit]) -> Bool {
  @marks.size == answer.size and every cell, set in @marks { set == Digits.only(answer[cell]) }
}

pub proof fn Attempt.is_solved_without_doubt(self, answer: [Digit]) {
  require allows(@marks, answer)
  claim if @doubt() == 0 { @ends_with(answer) }

  prove every cell, set in @marks {
    set.size() >= 1 and (set.size() > 1 or set == Digits.only(answer[cell]))
  }
}
