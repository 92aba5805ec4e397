import ./model
import ./samples { Step, judge, new_round, played }

// Each reader in turn prefers one of two stories.
fn split(quorum: Int, winners: [StoryId]) -> Round {
  var round = new_round(1, 2, readers: 5)
  for reader, winner in winners { judge(edit round, winner, 1 - winner, reader) }
  round.raise_quorum(quorum)
  round
}

fn counted(round: Round) -> List<Bool> {
  round.verdicts.map(verdict => Tally.of(round).counts(verdict))
}

test "a pair is decided by a quorum that outnumbers the other side" {
  expect counted(split(2, [0])) == [false]
  expect counted(split(2, [0, 1])) == [false, false]
  expect counted(split(2, [0, 1, 0])) == [true, false, true]
  expect counted(split(2, [0, 1, 0, 1])) == [false, false, false, false]
  expect counted(split(2, [0, 1, 0, 1, 1])) == [false, true, false, true, true]
  expect counted(split(3, [0, 1, 0])) == [false, false, false]
}

test "with a quorum of 1, both sides of a disagreement count" {
  expect counted(split(1, [0, 1, 0])) == [true, true, true]
}

test "a reader who has said the same thing twice is still one reader, on either side" {
  var round = split(2, [0])
  judge(edit round, 0, 1, reader: 0)
  expect counted(round) == [false, false]
  judge(edit round, 1, 0, reader: 1)
  judge(edit round, 1, 0, reader: 2)
  expect counted(round) == [false, false, true, true]
}

test "a strike or a declaration can make a decision, or undo one" {
  var round = split(2, [0, 1, 0, 1])
  by_strike = each(true, false)
  if by_strike { round.strike(3, 3) } else { round.declare(3, 0) }
  expect counted(round) == [true, false, true, false]
  if by_strike { round.strike(2, 2) } else { round.declare(2, 1) }
  expect counted(round) == [false, false, false, false]
}

test "the verdicts that count are the model's" (steps: List<Step>) {
  round = played(1, steps, each(1..=3))
  expect round.verdicts.filter(verdict => Tally.of(round).counts(verdict))
    == model.counted_verdicts(round)
}
