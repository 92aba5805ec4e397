import ./model
import ./round { pair_of }
import ./samples { FewPlaces, Step, judge, judged, new_round, played }

test "an exclusion is shown as chains that lead up from the story" {
  round = judged(4, 5, [(2, 4), (3, 4), (1, 2), (0, 1)])
  expect why(Web.of(round), 4) == """
    5 "s4" is excluded:
      3 "s2" over 5 "s4" (verdict 1, r0)
        2 "s1" over 3 "s2" (verdict 3, r0)
          1 "s0" over 2 "s1" (verdict 4, r0)
      4 "s3" over 5 "s4" (verdict 2, r0)

    """
  expect why(Web.of(round), 2) == "3 \"s2\" isn't excluded.\n"
}

// Reads the text as the editor would: each line continues the nearest one above it that's less
// indented, or else the excluded story.
test "every exclusion is printed with enough sound chains" (places: FewPlaces, steps: List<Step>) {
  round = played(places, steps)
  (sound, contenders) = (model.uncontradicted_verdicts(round), model.contenders(round))
  printed = shortlist(Web.of(round))
  for story, details in round.stories {
    name = "{story + 1} \"s{story}\""
    expect printed.contains("\n  {name}\n") == contenders.has(story)
    (_, rest) = printed.cut_text("\n{name} is excluded:\n")
    expect (rest is none) == (details.is_withdrawn or contenders.has(story))

    section = rest else continue
    var path: List<StoryId> = [story], above = Set<StoryId>()
    for line in section.cut_text("\n\n").0.lines() {
      number = try line.cut_text("(verdict ").1?.cut(',').0.to_int()
      verdict = round.verdicts[number - 1]
      depth = (line.size - line.trim_start().size) / 2
      expect sound.has(verdict) and path.get(depth - 1) == verdict.weaker
      expect line.trim_start()
        == "{verdict.stronger + 1} \"s{verdict.stronger}\" over "
          + "{verdict.weaker + 1} \"s{verdict.weaker}\" (verdict {number}, r{verdict.reader})"
      path.truncate(depth)
      path.push(verdict.stronger)
      above.add(verdict.stronger)
    }

    expect above.size == places and not above.has(story)
  }
}

test "`why` gives every story's true standing" (places: FewPlaces, steps: List<Step>) {
  round = played(places, steps)
  for story, details in round.stories {
    standing = if model.contenders(round).has(story) {
      "isn't excluded."
    } else if details.is_withdrawn {
      "is withdrawn."
    } else {
      "is excluded:"
    }

    expect why(Web.of(round), story).starts_with("{story + 1} \"s{story}\" {standing}\n")
  }
}

test "a shortlist with places to spare is settled" {
  expect shortlist(Web.of(judged(3, 2, [])))
    .starts_with("The shortlist is settled: 2 stories for 3")
}

test "a held pair is stale once it's answered, has an excluded story, or the shortlist is settled" {
  round = judged(2, 5, [(0, 1), (1, 2)])
  expect staleness(Web.of(round), pair_of(1, 3)) == ""
  expect staleness(Web.of(round), each(pair_of(0, 1), pair_of(2, 3))).contains("doesn't need")
  expect staleness(Web.of(judged(2, 2, [])), pair_of(0, 1)).contains("doesn't need")
}

test "a held pair is stale once both of its stories are sure of a place" {
  round = judged(3, 4, [(0, 2), (0, 3), (1, 2), (1, 3)])
  expect staleness(Web.of(round), pair_of(0, 1)).contains("doesn't need")
}

test "a change's consequences mention a circle just when it has put a verdict on one" (
  steps: List<Step>,
  more: List<Step>,
) {
  (before, after) = (played(1, steps), played(1, steps + more))
  news = model.disputed_verdicts(after).filter(id => not model.disputed_verdicts(before).has(id))
  said = consequences(Web.of(before), Web.of(after))
  expect said.contains("closes a circle") == not news.is_empty()
  expect said.contains("left to its readers")
    == (not news.is_empty() and model.are_left_to_readers(after, news))
}

test "a change's circles are left to their readers only if all that it closed are" {
  var after = new_round(1, 4)
  for (stronger, weaker) in [(0, 1), (2, 3), (3, 2), (1, 0)] {
    judge(edit after, stronger, weaker, reader: 1)
  }

  after.declare(0, 0)
  expect consequences(Web.of(judged(1, 4, [(0, 1), (2, 3), (3, 2)])), Web.of(after))
    .ends_with("That closes a circle, which is left to its readers.\n")
  expect consequences(Web.of(judged(1, 4, [(0, 1), (2, 3)])), Web.of(after))
    .ends_with("That closes a circle, which goes to the editor.\n")
}

test "a reconsidered exclusion may stand on other verdicts" {
  before = judged(1, 4, [(0, 2), (1, 2), (1, 3)])
  var after = copy before
  after.withdraw(0)
  expect consequences(Web.of(before), Web.of(after))
    == "  3 \"s2\" is still excluded, by other verdicts.\n"
}
