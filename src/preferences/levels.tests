import ../samples { judged }

test "levels that hide a circle, invent one or run uphill aren't accepted" {
  round = judged(1, 3, [(0, 1), (1, 0), (1, 2)])
  expect confirms_levels(Tally.of(round), [1, 1, 0])
  expect not confirms_levels(Tally.of(round), each([2, 1, 0], [0, 0, 0], [0, 0, 1]))
  expect not confirms_levels(Tally.of(round), [1, 1])
}

test "levels that put a story in a tangle that no verdict joins it to aren't accepted" {
  expect not confirms_levels(Tally.of(judged(1, 3, [(0, 1), (1, 0)])), [0, 0, 0])
  expect not confirms_levels(Tally.of(judged(1, 2, [])), [0, 0])
}
