// Puts a round into words.
import time
import ./preferences { Web }
import ./round { Hold, Pair, Round, StoryId, VerdictId }

pub fn story_label(round: Round, story: StoryId) -> Text {
  "{story + 1} \"{round.stories[story].title}\""
}

pub fn verdict_label(round: Round, id: VerdictId) -> Text {
  verdict = round.verdicts[id]
  "{story_label(round, verdict.stronger)} over {story_label(round, verdict.weaker)}"
    + " (verdict {id + 1}, {round.readers[verdict.reader].name})"
}

// This shows nothing of how the stories have fared, so that the reader comes to them unswayed.
pub fn assignment(round: Round, hold: Hold, folder: Str) -> Text {
  Pair { first, second } = hold.pair
  var text = "Which is stronger?\n"
  for story in [first, second] {
    text += "  {story_label(round, story)}  {folder.trim_suffix("/")}/{round.stories[story].file}\n"
  }

  until = time.format(hold.until)[.."YYYY-MM-DDThh:mm".size].replace("T", " ")
  text
    + "Answer `prefer {first + 1} {second + 1}` or `prefer {second + 1} {first + 1}`, "
    + "stronger first. The pair is yours until {until} UTC.\n"
}

pub fn staleness(web: Web, pair: Pair) -> Str {
  if web.is_open(pair) and not web.is_settled() { return "" }
  "The shortlist doesn't need this answer now. You may still give it, or `release` the pair.\n"
}
