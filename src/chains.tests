import ./samples { judged }

// Whether the verdicts tangle all of their stories.
fn is_one_tangle(verdicts: [(StoryId, StoryId)]) -> Bool {
  round = judged(1, 4, verdicts)
  is_tangle(round, verdicts.flat_map(((a, b)) => [a, b]), round.verdicts)
}

test "circles that share a story are one tangle" {
  expect is_one_tangle([(0, 1), (1, 0)])
  expect is_one_tangle([(0, 1), (1, 2), (2, 0), (2, 3), (3, 2)])
}

test "a verdict that leads into a circle, out of one or between two isn't in a tangle" {
  expect not is_one_tangle([(0, 1)])
  expect not is_one_tangle([(0, 1), (1, 0), each((2, 0), (0, 2))])
  expect not is_one_tangle([(0, 1), (1, 0), (1, 2), (2, 3), (3, 2)])
}
