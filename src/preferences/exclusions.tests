import ../model
import ../samples { FewPlaces, Step, judge, judged, played }

test "a story is excluded once enough others stand above it, directly or not" {
  var round = judged(2, 4, [(0, 1), (2, 3)])
  expect Web.of(round).contenders() == [0, 1, 2, 3]
  judge(edit round, 0, 2)
  expect Web.of(round).contenders() == [0, 1, 2]
  expect try Web.of(round).exclusion(3) == [1, 2]
}

test "a story that stands above another by two chains counts once" {
  round = judged(4, 4, [(0, 1), (0, 2), (1, 3), (2, 3), (0, 3), (0, 3)])
  expect Web.of(round).exclusion(3) is none
}

test "a circle excludes nobody, and no chain runs along it" {
  round = judged(2, 4, [(0, 1), (1, 2), (2, 0), (2, 3)])
  expect Web.of(round).contenders() == [0, 1, 2, 3]
}

test "a story on a circle can be excluded by verdicts that aren't" {
  round = judged(1, 3, [(1, 2), (2, 1), (0, 1)])
  expect Web.of(round).contenders() == [0, 2]
}

test "with a quorum, one reader's word excludes nobody, and disagreement is no circle" {
  var round = judged(1, 2, [(0, 1)])
  round.raise_quorum(2)
  expect Web.of(round).contenders() == [0, 1]
  judge(edit round, 1, 0, reader: 1)
  expect Web.of(round).contenders() == [0, 1] and Web.of(round).circles().is_empty()
  judge(edit round, 1, 0, reader: 2)
  expect Web.of(round).contenders() == [1] and Web.of(round).circles().is_empty()
}

test "the contenders are the model's, and can fill the shortlist" (
  places: FewPlaces,
  steps: List<Step>,
) {
  round = played(places, steps, each(1..=3))
  contenders = Web.of(round).contenders()
  expect contenders == model.contenders(round)
  expect contenders.size >= min(places, round.stories.count(story => not story.is_withdrawn))
}

test "each exclusion's grounds are unbroken chains" (places: FewPlaces, steps: List<Step>) {
  round = played(places, steps, each(1..=3))
  sound = model.sound_verdicts(round)
  for story in 0..round.stories.size {
    grounds = Web.of(round).exclusion(story) else continue
    var reached: List<StoryId> = [story]
    for id in grounds {
      verdict = round.verdicts[id]
      expect sound.has(verdict)
        and reached.has(verdict.weaker)
        and not reached.has(verdict.stronger)
      reached.push(verdict.stronger)
    }

    expect grounds.size == places
  }
}
