import ./model
import ./round { Round, Verdict, pair_of }
import ./samples { FewPlaces, Step, judged, played }

fn risk(round: Round, pending: [Pair], a: StoryId, b: StoryId) -> Int {
  web = Web.of(round)
  forecast = Forecast.of(web, pending)
  needless_futures(forecast.outlook(a), forecast.outlook(b))
}

expect first_wins(each(0..100)).count_ones() == 32

test "one pending answer may complete a chain" {
  expect risk(judged(9, 3, [(0, 1)]), [pair_of(1, 2)], 0, 2) == 32
}

test "two pending answers may complete a chain together" {
  expect risk(judged(9, 4, [(1, 2)]), [pair_of(0, 1), pair_of(2, 3)], 0, 3) == 16
}

test "a pending answer may exclude one of the stories" {
  expect risk(judged(1, 4, []), [pair_of(0, 1)], 0, 2) == 32
  expect risk(judged(2, 4, []), [pair_of(0, 1)], 0, 2) == 0
  expect risk(judged(1, 4, []), [pair_of(0, 1)], 2, 3) == 0
}

test "a forecast agrees with trying every outcome" (places: FewPlaces, steps: List<Step>) {
  round = played(places, steps)
  pending = round.holds.map(hold => hold.pair)
  var needless = 0
  for outcome in 0..(1 << pending.size) {
    var verdicts = model.sound_verdicts(round)
    for at, pair in pending {
      (stronger, weaker) = if ((outcome >> at) & 1) == 1 {
        (pair.first, pair.second)
      } else {
        (pair.second, pair.first)
      }

      verdicts.push(Verdict { reader: 0, stronger, weaker })
    }

    var leads = model.chains(round.stories.size, verdicts)
    for story in [2, 3] { leads[story][story] = false }
    is_excluded = [2, 3].any(story => leads.count(row => row[story]) >= places)
    if leads[2][3] or leads[3][2] or is_excluded { needless += 1 }
  }

  expect risk(round, pending, 2, 3) == needless * (64 >> pending.size)
}
