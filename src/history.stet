// Picks out the verdicts on one story, and says what each comes to.
import ./round { ReaderId, Round, StoryId, Verdict, VerdictId }
import ./tally { Tally }
import ./terms

// A verdict is a win or a loss for the story, or else has a reason to be neither.
pub type Outcome = win | loss | struck(ReaderId) | withdrawn | connected

pub data Entry { id: VerdictId, outcome: Outcome }

spec fn is_true_entry(round: Round, story: StoryId, entry: Entry) -> Bool {
  verdict = round.verdicts.get(entry.id) else return false
  are_submitted =
    terms.is_submitted(round, verdict.stronger) and terms.is_submitted(round, verdict.weaker)
  match entry.outcome {
    :win => terms.is_opinion(round, verdict) and verdict.stronger == story
    :loss => terms.is_opinion(round, verdict) and verdict.weaker == story
    :struck(striker) => verdict.struck_by == striker
    :withdrawn => verdict.struck_by is none and not are_submitted
    :connected =>
      verdict.struck_by is none and are_submitted and not terms.is_opinion(round, verdict)
  }
}

// An opinion on an undecided pair is for its own reader alone. For anyone else it's left out whole,
// since even a line that named no winner could tell them that it goes against their own.
pub fn entries(tally: Tally, story: StoryId, viewer: ReaderId?) -> List<Entry> {
  // Each entry is a verdict that was given, and they're in order of number with none twice.
  claim every entry in result { is_true_entry(tally.round, story, entry) }
  claim every at in 1..result.size { result[at - 1].id < result[at].id }

  // Every verdict on the story is there, unless it's another's opinion on an undecided pair.
  claim every id, verdict in tally.round.verdicts {
    (any entry in result { entry.id == id })
      == ((verdict.stronger == story or verdict.weaker == story)
        and (viewer == verdict.reader or not terms.is_undecided(tally.round, verdict)))
  }

  var found = List<Entry>()
  for id, verdict in tally.round.verdicts {
    if verdict.pair().has(story) and (viewer == verdict.reader or not tally.is_undecided(verdict)) {
      found.push(Entry { id, outcome: outcome_for(tally.round, verdict, story) })
    }
  }

  found
}

fn outcome_for(round: Round, verdict: Verdict, story: StoryId) -> Outcome {
  if verdict.struck_by is some(striker) { return :struck(striker) }
  both = [verdict.stronger, verdict.weaker]
  if both.any(id => round.stories[id].is_withdrawn) { return :withdrawn }
  if both.any(id => round.is_connected(verdict.reader, id)) { return :connected }
  if verdict.stronger == story { :win } else { :loss }
}
