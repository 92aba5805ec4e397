// Picks out the verdicts on one story, and says what each comes to.
import ./round { ReaderId, Round, StoryId, Verdict, VerdictId }
import ./tally { Tally }

// A verdict is a win or a loss for the story, or else has a reason to be neither.
pub type Outcome = win | loss | struck(ReaderId) | withdrawn | connected

pub data Entry { id: VerdictId, outcome: Outcome }

// An opinion on an undecided pair is for its own reader alone. For anyone else it's left out whole,
// since even a line that named no winner could tell them that it goes against their own.
pub fn entries(tally: Tally, story: StoryId, viewer: ReaderId?) -> List<Entry> {
  var found = List<Entry>()
  for id, verdict in tally.round.verdicts {
    if verdict.pair().has(story) and (viewer == verdict.reader or not tally.is_undecided(verdict)) {
      found.push(Entry { id, outcome: outcome_for(tally.round, verdict, story) })
    }
  }

  found
}

fn outcome_for(round: Round, verdict: Verdict, story: StoryId) -> Outcome {
  if verdict.struck_by is some(striker) { return :struck(striker) }
  both = [verdict.stronger, verdict.weaker]
  if both.any(id => round.stories[id].is_withdrawn) { return :withdrawn }
  if both.any(id => round.is_connected(verdict.reader, id)) { return :connected }
  if verdict.stronger == story { :win } else { :loss }
}
