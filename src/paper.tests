test "a number gives the same puzzle whichever answer goes with it" {
  (level, yesterday_seed) = (each(Level.all), each(none, some(1), some(3), some(-2)))
  expect make(level, :short, 2, yesterday_seed).today == maker.make(level, :short, 2)
}

test "a drawn number that would be given away is drawn again" {
  for drawn in [7, 7, 2] { Random.below.answer_next(drawn) }
  paper = make(:standard, :short, none, 7)
  expect paper.today == maker.make(:standard, :short, 2)
  expect paper.yesterday == answer.of(maker.make(:standard, :short, 7))
}
