import random
import ../model
import ../round { Reader }
import ../samples { FewPlaces, Step, judge, judged, new_round, played }

// Random steps seldom leave a round stuck. So each reader then declares one story after another,
// which ends with nobody able to judge anything.
test "a round is stuck just when the model says so, and on the same pair" (
  places: FewPlaces,
  steps: List<Step>,
  seed: u64,
) {
  var round = played(places, steps, each(1, 2)), rng = random.new(seed)
  var ties = List.filled_by(21, at => (at % 3, at / 3))
  rng.shuffle(edit ties)
  for (reader, story) in ties {
    round.declare(reader, story)
    web = Web.of(round)
    expect web.stuck_pair(web.contenders()) == model.stuck_pair(round)
  }
}

test "a round isn't stuck while any story of a tangle can meet a rival" {
  var round = judged(2, 3, [(0, 1), (1, 0)])
  round.declare(0, 2)
  round.declare(1, 2)
  round.declare(2, 0)
  expect Web.of(round).stuck_pair([0, 1, 2]) is none
  round.declare(2, 1)
  expect Web.of(round).stuck_pair([0, 1, 2]) == pair_of(0, 2)
}

// Each reader here gives an opinion on every pair, and seldom the same one as the others.
test "a round is stuck once every reader has had their say on the pairs that are left" (
  places: FewPlaces,
  seed: u64,
) {
  var round = new_round(places, 5), rng = random.new(seed)
  round.raise_quorum(each(2, 3))
  var turns = List.filled_by(75, at => (at % 3, at / 3 % 5, at / 15)).filter(((_, a, b)) => a < b)
  rng.shuffle(edit turns)
  for (reader, a, b) in turns {
    (stronger, weaker) = if rng.below(2) == 0 { (a, b) } else { (b, a) }
    judge(edit round, stronger, weaker, reader)
    web = Web.of(round)
    expect web.stuck_pair(web.contenders()) == model.stuck_pair(round)
  }
}

test "two readers who disagree leave a round stuck, until a third joins" {
  var round = new_round(1, 2, readers: 2)
  round.raise_quorum(2)
  judge(edit round, 0, 1, reader: 0)
  expect Web.of(round).stuck_pair([0, 1]) is none
  judge(edit round, 1, 0, reader: 1)
  expect Web.of(round).stuck_pair([0, 1]) == pair_of(0, 1)
  round.join(Reader { name: "r2", account: 2 })
  expect Web.of(round).stuck_pair([0, 1]) is none
}
