import ./helpers { filling_of, fillings_by_trial, grid_of }
import ./pencil
import ./plain_pen
import ./plain_reader

test "a repair leaves one filling where there were several" {
  var rng = random.new(each(0..5))
  rows = ["123", "231", "312"]
  first = Draft(each(Level.all), grid_of(rows), filling_of(rows))
  expect fillings_by_trial(first.grid, first.clues, 2).size == 2
  draft = repair(first, edit rng) else panic("a small draft can be repaired")
  expect fillings_by_trial(draft.grid, draft.clues, 2) == [draft.answer]
}

test "blocks are proposed only for a draft that's stuck" {
  var rng = random.new(0)
  rows = ["123", "231", "312"]
  draft = Draft(:standard, grid_of(rows), filling_of(rows))
  expect propose(draft, false, edit rng).all(change => change.grid == draft.grid)
  expect propose(draft, true, edit rng).any(change => change.grid != draft.grid)
}

test "a puzzle needs no guess, lasts about its ride, and starts with a right digit" {
  set_time_limit(120s)
  (ride, minutes) = each((Ride.short, 10), (Ride.regular, 20), (Ride.long, 30))
  edition = make(:standard, ride, each(1..=3))
  puzzle = edition.puzzle
  attempt = pencil.work(puzzle.grid, puzzle.clues)
  expect puzzle.grid.side == ride.side and attempt.doubt() == 0
  expect ride.minutes == minutes and (attempt.seconds - 60 * minutes).abs() <= 9 * minutes
  expect puzzle.answer[edition.start.cell] == edition.start.digit

  reading = plain_reader.solve(puzzle.grid, puzzle.clues)
  expect reading.marks.all(digits => digits.size == 1)
  expect reading.marks.map(digits => digits[0]) == puzzle.answer.map(digit => Int(digit))
  expect reading.seconds == attempt.seconds
}

test "a gentle puzzle has three first steps, is finished in ink, and lasts about its ride" {
  set_time_limit(120s)
  (ride, minutes) = each((Ride.short, 10), (Ride.regular, 20), (Ride.long, 30))
  puzzle = make(:gentle, ride, each(1..=3)).puzzle
  expect puzzle.grid.side == ride.side and plain_pen.offers(puzzle.grid, puzzle.clues, []).size >= 3

  moves = plain_pen.solve(puzzle.grid, puzzle.clues)
  expect moves.map(move => move.cell).sorted() == puzzle.grid.white_cells()
  expect moves.all(move => move.digit == puzzle.answer[move.cell])
  expect (moves.sum(move => 9 + 3 * move.combinations) - 60 * minutes).abs() <= 9 * minutes
}

test "one number's two levels have little more in common than any two puzzles" {
  var cells = 0, alike = 0
  for seed in 1..=10 {
    (gentle, standard) = (make(:gentle, :short, seed).puzzle, make(:standard, :short, seed).puzzle)
    cells += gentle.grid.white_cells().size
    alike += gentle.grid.white_cells().count(cell => gentle.answer[cell] == standard.answer[cell])
  }

  expect 8 * alike < cells
}

test "a seed repeats its puzzle, and another seed gives another" {
  level = each(Level.all)
  expect make(level, :short, 1) == make(level, :short, 1)
    and make(level, :short, 1).puzzle != make(level, :short, 2).puzzle
}
