import ./model
import ./round { Refusal }
import ./samples { SomeStory, Step, decide, hold_on, judge, new_round, noon, played }

type FewStories = List<SomeStory> where it.size <= 3

test "the editor may take back her own verdict in a tangle that she's connected to" {
  var round = new_round(1, 3)
  judge(edit round, 0, 1, reader: 1)
  judge(edit round, 1, 2, reader: editor)
  judge(edit round, 2, 0, reader: 2)
  round.declare(editor, 0)
  expect strike(edit round, Caller { account: 0, name: none }, 2).starts_with("Struck")
}

// Random steps seldom make a long circle, so the three readers then take turns along a walk.
test "a strike is refused just when the rules say, and for the first reason that applies" (
  steps: List<Step>,
  walk: List<SomeStory>,
  declared: FewStories,
) {
  quorum = each(1, 2)
  var round = played(2, steps, quorum)
  for at in 1..walk.size {
    if walk[at - 1] != walk[at] {
      decide(edit round, walk[at - 1], walk[at], at % 3) catch _ {}
    }
  }

  for story in declared { round.declare(editor, story) }

  (valid, sound) = (model.valid_verdicts(round), model.uncontradicted_verdicts(round))
  for id, verdict in round.verdicts {
    for reader in 0..3 {
      var after = copy round
      caller = Caller { account: reader, name: none }
      overrules = reader == editor and verdict.reader != editor and verdict.struck_by is none
      barred = [verdict.stronger, verdict.weaker].first_where(story => {
        round.connections.has(Connection { reader, story }) or round.stories[story].is_withdrawn
      })

      if overrules and (sound.has(verdict) or not valid.has(verdict)) {
        expect strike(edit after, caller, id + 1) fails Mistake.not_on_a_circle
      } else if reader != editor and reader != verdict.reader {
        expect strike(edit after, caller, id + 1) fails Refusal.not_yours
      } else if barred is some(story) and round.connections.has(Connection { reader, story }) {
        expect strike(edit after, caller, id + 1) fails Refusal.connected(story)
      } else if barred is some(story) {
        expect strike(edit after, caller, id + 1) fails Refusal.withdrawn(story)
      } else if overrules
          and model.editors_stories_in_tangle(round, verdict.weaker).min() is some(story) {
        expect strike(edit after, caller, id + 1) fails Mistake.left_to_readers(story)
      } else {
        _ = strike(edit after, caller, id + 1)
        expect after.verdicts[id].struck_by == (verdict.struck_by else reader)
        continue
      }

      expect after == round
    }
  }
}

test "`prefer` says where its pair stands, and then whether it closes a circle" {
  var round = new_round(1, 3, readers: 4)
  round.raise_quorum(2)
  decide(edit round, 0, 1)
  decide(edit round, 1, 2)
  var said = List<Text>()
  for reader, winner in [3, 3, 1, 1] {
    round.hold(hold_on(reader, 0, 2), noon)
    answer = prefer(edit round, Caller { account: reader, name: none }, winner, 4 - winner)
    said.push(try answer.cut('\n').1)
  }

  expect said == [
    "That pair is undecided.\n",
    "That pair is decided for 3 \"s2\".\nThat closes a circle, which goes to the editor.\n",
    "That pair is decided for 3 \"s2\".\n",
    "That pair is undecided.\n",
  ]
}
