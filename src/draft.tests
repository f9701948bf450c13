import ./helpers { filling_of, grid_of }

fn draft_of(rows: [Str]) -> Draft { Draft(:standard, grid_of(rows), filling_of(rows)) }

test "the trouble is where two fillings differ, and its runs are near it" {
  // Only the top left square of four cells can be filled another way.
  draft = draft_of(["12#", "214", "#79"])
  expect draft.trouble() == [6, 7, 11, 12]
  expect Set.of(draft.near(draft.trouble())) == Set.of([6, 7, 11, 12, 13, 17])
}

test "a new digit differs from the old one, and repeats none in its runs" (seed: u8) {
  var rng = random.new(seed)
  draft = draft_of(["12#", "359", "#78"])
  changed = draft.with_other_digit(12, edit rng) else panic("four digits are free")
  expect [1, 4, 6, 8].has(changed.answer[12])
  expect draft.grid.white_cells().filter(cell => changed.answer[cell] != draft.answer[cell]) == [12]
}

test "a new block takes its digit away, and the totals follow" {
  expect draft_of(["123", "456", "789"]).with_block(8) == draft_of(["12#", "456", "#89"])
}

test "random digits fit their own totals" (seed: u8) {
  var rng = random.new(seed)
  draft =
    Draft.random(:standard, Grid.all_white(4), edit rng) else panic("a cell has only six neighbors")
  expect clues.check(draft.grid, draft.clues, draft.answer)
}
