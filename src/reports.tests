import ./model
import ./round { pair_of }
import ./samples { FewPlaces, Step, decide, judge, judged, new_round, played }

test "an exclusion is shown as chains that lead up from the story" {
  round = judged(4, 5, [(2, 4), (3, 4), (1, 2), (0, 1)])
  expect why(Web.of(round), 4) == """
    5 "s4" is excluded:
      3 "s2" over 5 "s4" (verdict 1, r0)
        2 "s1" over 3 "s2" (verdict 3, r0)
          1 "s0" over 2 "s1" (verdict 4, r0)
      4 "s3" over 5 "s4" (verdict 2, r0)

    """
  expect why(Web.of(round), 2) == "3 \"s2\" isn't excluded.\n"
}

test "a link has all of its pair's opinions, and only those" {
  var round = new_round(1, 2, readers: 6)
  for reader, winner in [0, 1, 1, 1, 0, 1] { judge(edit round, winner, 1 - winner, reader) }
  round.raise_quorum(2)
  round.strike(2, 2)
  expect why(Web.of(round), 0) == """
    1 "s0" is excluded:
      2 "s1" over 1 "s0" (verdict 2, r1; verdict 4, r3; verdict 6, r5; against: verdict 1, r0; verdict 5, r4)

    """
}

test "a circle of decided pairs is shown once, with a line for each" {
  var round = new_round(1, 3)
  round.raise_quorum(2)
  for story in 0..3 { decide(edit round, story, (story + 1) % 3) }
  judge(edit round, 1, 0, reader: 2)
  expect circles(Web.of(round)) == """
    A circle for the editor:
      3 "s2" over 1 "s0" (verdict 5, r0; verdict 6, r1)
      1 "s0" over 2 "s1" (verdict 1, r0; verdict 2, r1; against: verdict 7, r2)
      2 "s1" over 3 "s2" (verdict 3, r0; verdict 4, r1)
    `strike VERDICT` breaks a circle.

    """
}

test "the shortlist counts the pairs that await an opinion" (places: FewPlaces, steps: List<Step>) {
  round = played(places, steps, each(1..=3))
  expected = match model.awaiting_pairs(round).size {
    0 => ""
    1 => "1 pair awaits another opinion."
    count => "{count} pairs await another opinion."
  }

  printed = shortlist(Web.of(round))
  expect printed.lines().filter(line => line.contains("await")).join("") == expected
  expect printed.contains("No reader may judge") == (model.stuck_pair(round) is not none)
}

// The opinions that prefer the one story to the other, as they're listed in a link.
fn listed(round: Round, stronger: StoryId, weaker: StoryId) -> Text {
  var entries = List<Text>()
  for id, verdict in round.verdicts {
    if (verdict.stronger, verdict.weaker) == (stronger, weaker)
        and model.opinions(round).has(verdict) {
      entries.push("verdict {id + 1}, r{verdict.reader}")
    }
  }

  entries.join("; ")
}

// Reads the text as the editor would: each line continues the nearest one above it that's less
// indented, or else the excluded story.
test "every exclusion is printed with enough sound chains" (places: FewPlaces, steps: List<Step>) {
  round = played(places, steps, each(1..=3))
  (sound, contenders) = (model.sound_verdicts(round), model.contenders(round))
  printed = shortlist(Web.of(round))
  for story, details in round.stories {
    name = "{story + 1} \"s{story}\""
    expect printed.contains("\n  {name}\n") == contenders.has(story)
    (_, rest) = printed.cut_text("\n{name} is excluded:\n")
    expect (rest is none) == (details.is_withdrawn or contenders.has(story))

    section = rest else continue
    var path: List<StoryId> = [story], above = Set<StoryId>()
    for line in section.cut_text("\n\n").0.lines() {
      number = try line.cut_text("(verdict ").1?.cut(',').0.to_int()
      verdict = round.verdicts[number - 1]
      depth = (line.size - line.trim_start().size) / 2
      expect sound.has(verdict) and path.get(depth - 1) == verdict.weaker
      against = listed(round, verdict.weaker, verdict.stronger)
      credited = if round.quorum == 1 {
        "verdict {number}, r{verdict.reader}"
      } else {
        listed(round, verdict.stronger, verdict.weaker)
          + if against.is_empty() { "" } else { "; against: {against}" }
      }

      expect line.trim_start()
        == "{verdict.stronger + 1} \"s{verdict.stronger}\" over "
          + "{verdict.weaker + 1} \"s{verdict.weaker}\" ({credited})"
      path.truncate(depth)
      path.push(verdict.stronger)
      above.add(verdict.stronger)
    }

    expect above.size == places and not above.has(story)
  }
}

test "`why` gives every story's true standing" (places: FewPlaces, steps: List<Step>) {
  round = played(places, steps)
  for story, details in round.stories {
    standing = if model.contenders(round).has(story) {
      "isn't excluded."
    } else if details.is_withdrawn {
      "is withdrawn."
    } else {
      "is excluded:"
    }

    expect why(Web.of(round), story).starts_with("{story + 1} \"s{story}\" {standing}\n")
  }
}

test "a shortlist with places to spare is settled" {
  expect shortlist(Web.of(judged(3, 2, [])))
    .starts_with("The shortlist is settled: 2 stories for 3")
}

test "a held pair is stale once it's answered, has an excluded story, or the shortlist is settled" {
  round = judged(2, 5, [(0, 1), (1, 2)])
  expect staleness(Web.of(round), pair_of(1, 3)) == ""
  expect staleness(Web.of(round), each(pair_of(0, 1), pair_of(2, 3))).contains("doesn't need")
  expect staleness(Web.of(judged(2, 2, [])), pair_of(0, 1)).contains("doesn't need")
}

test "a held pair is stale once both of its stories are sure of a place" {
  round = judged(3, 4, [(0, 2), (0, 3), (1, 2), (1, 3)])
  expect staleness(Web.of(round), pair_of(0, 1)).contains("doesn't need")
}

test "a change's consequences mention a circle just when it has put a verdict on one" (
  steps: List<Step>,
  more: List<Step>,
) {
  quorum = each(1, 2)
  (before, after) = (played(1, steps, quorum), played(1, steps + more, quorum))
  news =
    model.verdicts_on_circles(after).filter(id => not model.verdicts_on_circles(before).has(id))
  said = consequences(Web.of(before), Web.of(after))
  expect said.contains("closes a circle") == not news.is_empty()
  expect said.contains("left to its readers")
    == (not news.is_empty() and model.are_left_to_readers(after, news))
}

test "a change's circles are left to their readers only if all that it closed are" {
  var after = new_round(1, 4)
  for (stronger, weaker) in [(0, 1), (2, 3), (3, 2), (1, 0)] {
    judge(edit after, stronger, weaker, reader: 1)
  }

  after.declare(0, 0)
  expect consequences(Web.of(judged(1, 4, [(0, 1), (2, 3), (3, 2)])), Web.of(after))
    .ends_with("That closes a circle, which is left to its readers.\n")
  expect consequences(Web.of(judged(1, 4, [(0, 1), (2, 3)])), Web.of(after))
    .ends_with("That closes a circle, which goes to the editor.\n")
}

test "a reconsidered exclusion may stand on other verdicts" {
  before = judged(1, 4, [(0, 2), (1, 2), (1, 3)])
  var after = copy before
  after.withdraw(0)
  expect consequences(Web.of(before), Web.of(after))
    == "  3 \"s2\" is still excluded, by other verdicts.\n"
}

test "an exclusion is reconsidered if it loses a winning opinion, and not a losing one" {
  var before = new_round(1, 2, readers: 4)
  for reader, winner in [0, 0, 0, 1] { judge(edit before, winner, 1 - winner, reader) }
  before.raise_quorum(2)
  var after = copy before
  id = each(0..4)
  after.strike(id, id)
  expect consequences(Web.of(before), Web.of(after))
    == if id == 3 { "" } else { "  2 \"s1\" is still excluded, by other verdicts.\n" }
}
