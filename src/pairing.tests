import random
import ./model
import ./reports
import ./round { Hold, Places, Round, Verdict }
import ./samples {
  FewPlaces, SomeReader, SomeStory, Step, hold_on, judge, judged, new_round, noon, played,
}

test "a reader is dealt stories that they already know" {
  var round = new_round(1, 10)
  judge(edit round, 6, 7, reader: 1)
  judge(edit round, 8, 9, reader: 1)
  judge(edit round, 4, 5, reader: 2)
  expect choose(Web.of(round), 1, noon) == pair_of(6, 8)
  expect choose(Web.of(round), 2, noon) == pair_of(4, 0)
  expect choose(Web.of(round), 0, noon) == pair_of(0, 1)
}

test "a question that nobody else may settle comes before a familiar one" {
  var round = new_round(1, 6)
  judge(edit round, 0, 1, reader: 1)
  round.hold(hold_on(2, 0, 2), noon)
  expect choose(Web.of(round), 1, noon) == pair_of(3, 4)
}

test "a pair that's likely to be needless is held back, until the other hold lapses" {
  var round = new_round(1, 3)
  round.hold(hold_on(2, 0, 1), noon)
  expect choose(Web.of(round), 1, noon) fails :too_risky
  expect choose(Web.of(round), 1, noon, accepts_risk: true) == pair_of(0, 2)
  expect choose(Web.of(round), 1, noon + 1h) == pair_of(0, 1)
}

test "a reader gets their lapsed pair back, unless another has it" {
  var round = new_round(1, 6)
  round.hold(hold_on(1, 4, 5), noon)
  expect choose(Web.of(round), 1, noon + 1h) == pair_of(4, 5)
  round.hold(Hold { ..hold_on(2, 4, 5), until: noon + 2h }, noon + 1h)
  expect choose(Web.of(round), 1, noon + 1h) == pair_of(0, 1)
}

test "two stories that are sure of a place aren't compared" {
  round = judged(3, 4, [(0, 2), (0, 3), (1, 2), (1, 3)])
  expect choose(Web.of(round), 0, noon) == pair_of(2, 3)
}

test "a lapsed pair isn't dealt again once both of its stories are sure of a place" {
  var round = judged(3, 4, [(0, 2), (0, 3), (1, 2), (1, 3)])
  round.hold(hold_on(1, 0, 1), noon)
  expect choose(Web.of(round), 1, noon + 1h) == pair_of(2, 3)
}

test "a reader is told why there's no pair" {
  expect choose(Web.of(new_round(2, each(0..=2))), 1, noon) fails :settled
  expect choose(Web.of(judged(1, 2, [(0, 1), (1, 0)])), 1, noon) fails :with_editor

  var round = new_round(1, 2)
  round.declare(1, 0)
  round.hold(hold_on(2, 0, 1), noon)
  expect choose(Web.of(round), 1, noon) fails :connected
  expect choose(Web.of(round), 0, noon) fails :in_progress
}

test "a reader is told that a circle is left to its readers only if every circle is" {
  var round = new_round(1, 4)
  for (stronger, weaker) in [(0, 1), (1, 0), (2, 3), (3, 2), (1, 2)] {
    judge(edit round, stronger, weaker, reader: 1)
  }

  round.declare(0, 0)
  expect choose(Web.of(round), 2, noon) fails :with_editor
  round.declare(0, 3)
  expect choose(Web.of(round), 2, noon) fails :with_readers
}

test "awaiting pairs come after a reader's lapsed one, the oldest first, whatever their risk" {
  var round = new_round(1, 8, readers: 4)
  round.raise_quorum(2)
  for (stronger, weaker) in [(5, 4), (3, 4), (0, 1)] { judge(edit round, stronger, weaker) }
  expect choose(Web.of(round), 1, noon) == pair_of(4, 5)
  round.hold(hold_on(1, 4, 5), noon)
  expect choose(Web.of(round), 2, noon) == pair_of(3, 4)
  round.hold(hold_on(2, 6, 7), noon)
  expect choose(Web.of(round), 2, noon + 1h) == pair_of(6, 7)
  expect choose(Web.of(round), 3, noon + 1h) == pair_of(4, 5)
}

test "an awaiting pair is one coin toss, whether or not it's held" {
  var round = new_round(2, 4, readers: 4)
  round.raise_quorum(2)
  for story in [1, 2] {
    round.declare(0, story)
    judge(edit round, 0, story, reader: 3)
    if each(true, false) { round.hold(hold_on(story, 0, story), noon) }
  }

  // Story 0 loses both in a quarter of the futures. With two tosses each, it would in over half.
  expect choose(Web.of(round), 0, noon) == pair_of(0, 3)
}

test "a pair that nobody may judge puts no other at risk" {
  var round = new_round(1, 3, readers: 2)
  round.raise_quorum(2)
  judge(edit round, 0, 1)
  expect choose(Web.of(round), 0, noon) fails :too_risky
  judge(edit round, 1, 0, reader: 1)
  expect choose(Web.of(round), 0, noon) == pair_of(0, 2)
}

test "a reader isn't dealt a pair again until they strike their opinion on it" {
  var round = new_round(1, 2)
  round.raise_quorum(2)
  judge(edit round, 0, 1)
  if each(true, false) { round.hold(hold_on(each(0, 1), 0, 1), noon) }
  expect choose(Web.of(round), 0, noon + each(0h, 1h), accepts_risk: true) fails :has_spoken
  round.strike(0, 0)
  expect choose(Web.of(round), 0, noon + 1h) == pair_of(0, 1)
}

test "a pair is free, unanswered, in contention and the reader's to judge" (
  places: FewPlaces,
  steps: List<Step>,
  reader: SomeReader,
) {
  var round = played(places, steps, each(1..=3))
  round.release(reader)
  pair = choose(Web.of(round), reader, noon, accepts_risk: true) catch reason {
    expect (reason is :settled) == (model.contenders(round).size <= places)
    if reason is :with_editor | :with_readers {
      expect model.sound_verdicts(round) != model.counted_verdicts(round)
    }

    expect reason is not :in_progress or not round.holds.is_empty()
    expect reason is not :connected or round.connections.any(tie => tie.reader == reader)
    return
  }

  leads = model.chains(round.stories.size, model.counted_verdicts(round))
  expect not leads[pair.first][pair.second] and not leads[pair.second][pair.first]
  expect model.contenders(round).count(story => pair.has(story)) == 2
  expect not round.holds.any(hold => hold.pair == pair)
  expect not model.has_opinion(round, reader, pair)
  expect not round.connections.any(tie => tie.reader == reader and pair.has(tie.story))
}

test "a reader gets the oldest awaiting pair, or one of the least risk, or the true reason why not" (
  places: FewPlaces,
  steps: List<Step>,
  reader: SomeReader,
  accepts_risk: Bool,
) {
  var round = played(places, steps, each(1..=3))
  round.release(reader)
  web = Web.of(round)
  held = round.holds.map(hold => hold.pair)
  (useful, awaiting) = (model.useful_pairs(round), model.awaiting_pairs(round))
  allowed = useful.filter(pair => model.may_judge(round, reader, pair))
  free = allowed.filter(pair => not held.has(pair))
  if awaiting.first_where(pair => free.has(pair)) is some(oldest) {
    expect choose(web, reader, noon, accepts_risk) == oldest
    return
  }

  // The forecast has its own model, in forecast.tests.
  leads = model.chains(round.stories.size, model.counted_verdicts(round))
  pending = held + awaiting.filter(pair => not held.has(pair))
  forecast = Forecast.of(
    web,
    pending.filter(
      pair => not leads[pair.first][pair.second] and not leads[pair.second][pair.first]
    ),
  )
  risks =
    free.map(pair => needless_futures(forecast.outlook(pair.first), forecast.outlook(pair.second)))

  expected: NoPair? = if model.contenders(round).size <= places {
    :settled
  } else if useful.is_empty() {
    if model.are_left_to_readers(round, model.verdicts_on_circles(round)) {
      :with_readers
    } else {
      :with_editor
    }
  } else if allowed.is_empty() {
    if useful.any(pair => model.has_opinion(round, reader, pair)) {
      :has_spoken
    } else {
      :connected
    }
  } else if free.is_empty() {
    :in_progress
  } else if risks.all(risk => risk >= 32) and not accepts_risk {
    :too_risky
  } else {
    none
  }

  pair = choose(web, reader, noon, accepts_risk) catch reason {
    expect reason == expected
    return
  }

  expect expected is none
  expect risks[try free.find(pair)] == risks.min()
}

// Random steps seldom make a story sure of a place. So after them the lower id wins every pair,
// apart from those within the ranges that are left out.
test "whatever pair a reader holds, they're kept to it just when it's useful" (
  places: FewPlaces,
  left_out: List<(SomeStory, SomeStory)>,
  steps: List<Step>,
) {
  var round = played(places, steps)
  for first in 0..7 {
    for second in first + 1..7 {
      if left_out.any(((a, b)) => min(a, b) <= first and second <= max(a, b)) { continue }
      judge(edit round, first, second) catch _ {}
    }
  }

  useful = model.useful_pairs(round)
  for first in 0..7 {
    for second in first + 1..7 {
      var held = copy round
      held.hold(hold_on(1, first, second), noon) catch _ { continue }
      (web, pair) = (Web.of(held), pair_of(first, second))
      expect reports.staleness(web, pair).is_empty() == useful.has(pair)

      dealt = choose(web, 1, noon + 1h) catch _ {
        expect not useful.has(pair)
        continue
      }

      expect useful.has(dealt) and (dealt == pair) == useful.has(pair)
    }
  }
}

// `readings` counts each story once for each reader of it. An answer is `needless` if the question
// was no longer open when it came.
data Effort { comparisons: Int, readings: Int, needless: Int }

// Readers who share one taste are dealt pairs and answer in a random order, until the shortlist is
// settled.
fn read_to_the_end(
  places: Places,
  stories: Size,
  readers: Size,
  seed: u64,
  quorum: Int = 1,
) -> Effort {
  var rng = random.new(seed), rank = List.filled_by(stories, story => story)
  rng.shuffle(edit rank)
  var round = new_round(places, stories, readers), seen = Set<(Int, Int)>(), needless = 0
  round.raise_quorum(quorum)
  loop {
    reader = rng.below(readers)
    if round.hold_of(reader) is some(Hold { pair, .. }) {
      if not Web.of(round).is_open(pair) { needless += 1 }
      [stronger, weaker] =
        [pair.first, pair.second].sorted_by(story => rank[story]) else panic("a pair has two")
      _ = round.answer(Verdict { reader, stronger, weaker })
      seen.extend([(reader, stronger), (reader, weaker)])
    } else {
      web = Web.of(round)
      pair = choose(web, reader, noon) catch reason {
        if reason is :settled { break }
        expect not round.holds.is_empty() or not web.unfinished(web.contenders()).pairs.is_empty()
        continue
      }

      round.hold(hold_on(reader, pair.first, pair.second), noon)
    }
  }

  expect Web.of(round).contenders().map(story => rank[story]).sorted()
    == List.filled_by(min(places, stories), at => at)
  Effort { comparisons: round.verdicts.size, readings: seen.size, needless }
}

test "readers who agree always end with the strongest stories" (
  places: FewPlaces,
  stories: u8,
  seed: u64,
) {
  _ = read_to_the_end(places, stories % 12, 3, seed, each(1..=3))
}

// Sorting them all would take some 1,250 comparisons. Dealing pairs with no regard to what each
// reader knows takes some 425 readings.
test "six readers pick 10 of 200 with little effort to spare" {
  effort = read_to_the_end(10, 200, 6, u64(each(0..3)))
  expect effort.comparisons <= 325 and effort.readings <= 295 and effort.needless <= 5
}

test "a quorum of 2 takes about twice the effort, and one of 3 about three times" {
  quorum = each(2, 3)
  effort = read_to_the_end(10, 200, 6, u64(each(0..2)), quorum)
  expect effort.comparisons <= 325 * quorum and effort.readings <= 315 * quorum
  expect effort.needless <= 5
}
