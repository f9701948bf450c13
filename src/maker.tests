import ./helpers { filling_of, fillings_by_trial, grid_of }
import ./pencil
import ./plain_reader

test "a repair leaves one filling where there were several" {
  var rng = random.new(each(0..5))
  rows = ["123", "231", "312"]
  first = Draft(grid_of(rows), filling_of(rows))
  expect fillings_by_trial(first.grid, first.clues, 2).size == 2
  draft = repair(first, edit rng) else panic("a small draft can be repaired")
  expect fillings_by_trial(draft.grid, draft.clues, 2) == [draft.answer]
}

test "blocks are proposed only for a draft that's stuck" {
  var rng = random.new(0)
  rows = ["123", "231", "312"]
  draft = Draft(grid_of(rows), filling_of(rows))
  expect propose(draft, false, edit rng).all(change => change.grid == draft.grid)
  expect propose(draft, true, edit rng).any(change => change.grid != draft.grid)
}

test "a puzzle needs no guess, lasts about its ride, and starts with a right digit" {
  set_time_limit(120s)
  (ride, minutes) = each((Ride.short, 10), (Ride.regular, 20), (Ride.long, 30))
  edition = make(ride, each(1..=3))
  puzzle = edition.puzzle
  attempt = pencil.work(puzzle.grid, puzzle.clues)
  expect puzzle.grid.side == ride.side and attempt.doubt() == 0
  expect ride.minutes == minutes and (attempt.seconds - 60 * minutes).abs() <= 9 * minutes
  expect puzzle.answer[edition.start.cell] == edition.start.digit

  reading = plain_reader.solve(puzzle.grid, puzzle.clues)
  expect reading.marks.all(digits => digits.size == 1)
  expect reading.marks.map(digits => digits[0]) == puzzle.answer.map(digit => Int(digit))
  expect reading.seconds == attempt.seconds
}

test "a seed repeats its puzzle, and another seed gives another" {
  expect make(:short, 1) == make(:short, 1) and make(:short, 1).puzzle != make(:short, 2).puzzle
}
