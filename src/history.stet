// Picks out the verdicts on one story, and says what each comes to.
import ./round { ReaderId, Round, StoryId, Verdict, VerdictId }
import ./tally { Tally, have_same_support }
import ./terms

// A verdict is a win or a loss for the story, or else has a reason to be neither.
pub type Outcome = win | loss | struck(ReaderId) | withdrawn | connected

pub data Entry { id: VerdictId, outcome: Outcome }

spec fn is_true_entry(round: Round, story: StoryId, entry: Entry) -> Bool {
  verdict = round.verdicts.get(entry.id) else return false
  are_submitted =
    terms.is_submitted(round, verdict.stronger) and terms.is_submitted(round, verdict.weaker)
  match entry.outcome {
    :win => terms.is_opinion(round, verdict) and verdict.stronger == story
    :loss => terms.is_opinion(round, verdict) and verdict.weaker == story
    :struck(striker) => verdict.struck_by == striker
    :withdrawn => verdict.struck_by is none and not are_submitted
    :connected =>
      verdict.struck_by is none and are_submitted and not terms.is_opinion(round, verdict)
  }
}

// An opinion on an undecided pair is for its own reader alone. For anyone else it's left out whole,
// since even a line that named no winner could tell them that it goes against their own. That holds
// while one of its stories is withdrawn too, since the pair may yet be dealt.
pub fn entries(round: Round, story: StoryId, viewer: ReaderId?) -> List<Entry> {
  // Each entry is a verdict that was given, and they're in order of number with none twice.
  claim every entry in result { is_true_entry(round, story, entry) }
  claim every at in 1..result.size { result[at - 1].id < result[at].id }

  // Every verdict on the story is there, unless it's another's and is hidden.
  claim every id, verdict in round.verdicts {
    (any entry in result { entry.id == id })
      == ((verdict.stronger == story or verdict.weaker == story)
        and (viewer == verdict.reader or not terms.is_hidden(round, verdict)))
  }

  reinstated = round.with_all_reinstated()
  tally = Tally.of(reinstated)
  proof hidden_is_undecided(round, reinstated)
  var found = List<Entry>()
  for id, verdict in round.verdicts {
    invariant every entry in found { entry.id < id }

    // Of the verdicts so far, just those that the claim calls for have been picked.
    invariant every done in 0..id {
      earlier = round.verdicts[done]
      (any entry in found { entry.id == done })
        == ((earlier.stronger == story or earlier.weaker == story)
          and (viewer == earlier.reader or not terms.is_hidden(round, earlier)))
    }

    if verdict.pair().has(story) and (viewer == verdict.reader or not tally.is_undecided(verdict)) {
      found.push(Entry { id, outcome: outcome_for(round, verdict, story) })
    }
  }

  found
}

// Of all the choices of withdrawals, it's enough to look at the one that has none.
proof fn hidden_is_undecided(round: Round, reinstated: Round) {
  require terms.are_alike_but_for_withdrawals(round, reinstated)
  require every story in reinstated.stories { not story.is_withdrawn }
  claim every verdict in round.verdicts {
    terms.is_hidden(round, verdict) == terms.is_undecided(reinstated, verdict)
  } by {
    prove every other: Round {
      if terms.are_alike_but_for_withdrawals(round, other) and terms.is_undecided(other, verdict) {
        terms.is_undecided(reinstated, verdict)
      }
    } by {
      // Neither story gains or loses support, so the pair stays undecided.
      have_same_support(other, reinstated, verdict.stronger, verdict.weaker)
      have_same_support(other, reinstated, verdict.weaker, verdict.stronger)
    }
  }
}

fn outcome_for(round: Round, verdict: Verdict, story: StoryId) -> Outcome {
  if verdict.struck_by is some(striker) { return :struck(striker) }
  both = [verdict.stronger, verdict.weaker]
  if both.any(id => round.stories[id].is_withdrawn) { return :withdrawn }
  if both.any(id => round.is_connected(verdict.reader, id)) { return :connected }
  if verdict.stronger == story { :win } else { :loss }
}
