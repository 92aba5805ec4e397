import ./model
import ./round { Refusal, pair_of }
import ./samples {
  FewPlaces, SomeReader, SomeStory, Step, decide, hold_on, judge, new_round, noon, played,
}

type FewStories = List<SomeStory> where it.size <= 3

test "the editor may take back her own verdict in a tangle that she's connected to" {
  var round = new_round(1, 3)
  judge(edit round, 0, 1, reader: 1)
  judge(edit round, 1, 2, reader: editor)
  judge(edit round, 2, 0, reader: 2)
  round.declare(editor, 0)
  expect strike(edit round, Caller { account: 0, name: none }, 2).starts_with("Struck")
}

// Random steps seldom make a long circle, so the three readers then take turns along a walk.
test "a strike is refused just when the rules say, and for the first reason that applies" (
  steps: List<Step>,
  walk: List<SomeStory>,
  declared: FewStories,
) {
  var round = played(2, steps, each(1, 2))
  for at in 1..walk.size {
    if walk[at - 1] != walk[at] {
      decide(edit round, walk[at - 1], walk[at], at % 3) catch _ {}
    }
  }

  for story in declared { round.declare(editor, story) }

  (counted, sound) = (model.counted_verdicts(round), model.sound_verdicts(round))
  for id, verdict in round.verdicts {
    for reader in 0..3 {
      var after = copy round
      caller = Caller { account: reader, name: none }
      overrules = reader == editor and verdict.reader != editor and verdict.struck_by is none
      barred = [verdict.stronger, verdict.weaker].first_where(story => {
        round.connections.has(Connection { reader, story }) or round.stories[story].is_withdrawn
      })

      if overrules and (sound.has(verdict) or not counted.has(verdict)) {
        expect strike(edit after, caller, id + 1) fails Mistake.not_on_a_circle
      } else if reader != editor and reader != verdict.reader {
        expect strike(edit after, caller, id + 1) fails Refusal.not_yours
      } else if barred is some(story) and round.connections.has(Connection { reader, story }) {
        expect strike(edit after, caller, id + 1) fails Refusal.connected(story)
      } else if barred is some(story) {
        expect strike(edit after, caller, id + 1) fails Refusal.withdrawn(story)
      } else if overrules
          and model.editors_stories_in_tangle(round, verdict.weaker).min() is some(story) {
        expect strike(edit after, caller, id + 1) fails Mistake.left_to_readers(story)
      } else {
        _ = strike(edit after, caller, id + 1)
        expect after.verdicts[id].struck_by == (verdict.struck_by else reader)
        continue
      }

      expect after == round
    }
  }
}

test "`prefer` says where its pair stands, and then whether it closes a circle" {
  var round = new_round(1, 3, readers: 4)
  round.raise_quorum(2)
  decide(edit round, 0, 1)
  decide(edit round, 1, 2)
  var said = List<Text>()
  for reader, winner in [3, 3, 1, 1] {
    round.hold(hold_on(reader, 0, 2), noon)
    answer = prefer(edit round, Caller { account: reader, name: none }, winner, 4 - winner)
    said.push(try answer.cut('\n').1)
  }

  expect said == [
    "That pair is undecided.\n",
    "That pair is decided for 3 \"s2\".\nThat closes a circle, which goes to the editor.\n",
    "That pair is decided for 3 \"s2\".\n",
    "That pair is undecided.\n",
  ]
}

// The last account is no reader's.
test "every story's history is the model's, whoever asks" (steps: List<Step>) {
  round = played(2, steps, each(1..=3))
  var reinstated = copy round
  for story in 0..round.stories.size { reinstated.reinstate(story) }
  undecided = model.undecided_opinions(reinstated)
  for account in 0..=round.readers.size {
    hidden = undecided.filter(verdict => verdict.reader != account)
    for story in 0..round.stories.size {
      expect show_history(round, Caller { account, name: none }, story + 1)
        == model.history(round, story, hidden)
    }
  }
}

// What the reader is told by each command that they could run. One that decides the pair is left
// out, since it may then be shown.
fn seen_by(reader: ReaderId, round: Round, pair: Pair) -> List<Text?> {
  web = Web.of(round)
  var seen: List<Text?> = [reports.shortlist(web), reports.circles(web)]
  for story in 0..round.stories.size {
    seen.push(reports.why(web, story))
    seen.push(show_history(round, Caller { account: reader, name: none }, story + 1))
  }

  for action in Action.all {
    for number in 1..=max(round.stories.size, round.verdicts.size) {
      var after = copy round
      said = act(edit after, reader, action, number) catch refusal { "{refusal}" }
      seen.push(if is_decided(after, pair) { none } else { said })
    }
  }

  seen
}

type Action = next | prefer | declare | strike | withdraw | reinstate | quorum

fn act(edit round: Round, reader: ReaderId, action: Action, number: Int) -> Text {
  caller = Caller { account: reader, name: none }
  match action {
    :next => next(edit round, caller, noon + 1h * (number % 2), number > 2, "spring")
    :prefer => {
      _ = next(edit round, caller, noon, true, "spring")
      Pair { first, second } = (round.hold_of(reader) else panic("`next` gave a pair")).pair
      (stronger, weaker) = if number % 2 == 0 { (first, second) } else { (second, first) }
      prefer(edit round, caller, stronger + 1, weaker + 1)
    }
    :declare => declare(edit round, caller, number)
    :strike => strike(edit round, caller, number)
    :withdraw => withdraw(edit round, caller, number)
    :reinstate => reinstate(edit round, caller, number)
    :quorum => quorum(edit round, caller, number)
  }
}

fn is_decided(round: Round, pair: Pair) -> Bool {
  model.counted_verdicts(round).any(verdict => model.is_on(verdict, pair))
}

type FewSteps = List<Step> where it.size <= 20

// A story that stays excluded isn't news here, whatever its exclusion now rests on.
fn is_news(line: Str) -> Bool {
  ["is back in contention.", "is now excluded.", "That closes a circle"].any(s => line.contains(s))
}

test "every command but `prefer` says whose exclusion it has changed, and if it closes a circle" (
  places: FewPlaces,
  steps: FewSteps,
  reader: SomeReader,
) {
  before = played(places, steps, each(1, 2))
  for action in Action.all {
    if action is :prefer { continue }
    for number in 1..=max(before.stories.size, before.verdicts.size) {
      var after = copy before
      said = act(edit after, reader, action, number) catch _ { continue }
      expect said.lines().filter(is_news).join("\n") == model.news(before, after).join("\n")
    }
  }
}

// Another reader judges the pair after these steps, and then these stories are withdrawn.
fn expect_no_sign_of_opinion(
  places: FewPlaces,
  steps: [Step],
  reader: SomeReader,
  a: SomeStory,
  b: SomeStory,
  withdrawn: [SomeStory],
) {
  if a == b { return }
  var one_way = played(places, steps, each(2, 3)), other_way = copy one_way
  (another, pair) = ((reader + 1) % 3, pair_of(a, b))
  judge(edit one_way, a, b, another) catch _ { return }
  judge(edit other_way, b, a, another)
  if is_decided(one_way, pair) or is_decided(other_way, pair) { return }

  for story in withdrawn {
    one_way.withdraw(story)
    other_way.withdraw(story)
  }

  (seen, seen_instead) = (seen_by(reader, one_way, pair), seen_by(reader, other_way, pair))
  for at, text in seen {
    expect text is none or seen_instead[at] is none or text == seen_instead[at]
  }
}

test "while a pair is undecided, a reader sees the same whichever way another's opinion went" (
  places: FewPlaces,
  steps: FewSteps,
  reader: SomeReader,
  a: SomeStory,
  b: SomeStory,
) {
  expect_no_sign_of_opinion(places, steps, reader, a, b, withdrawn: [])
}

test "a reader sees the same whichever way a hidden opinion went, whatever is then withdrawn" (
  places: FewPlaces,
  steps: FewSteps,
  reader: SomeReader,
  a: SomeStory,
  b: SomeStory,
  withdrawn: FewStories,
) {
  expect_no_sign_of_opinion(places, steps, reader, a, b, withdrawn)
}
