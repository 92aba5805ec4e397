// Puts a round into words.
import time
import ./history { Entry, Outcome }
import ./preferences { Web }
import ./round { Hold, Pair, Round, StoryId, VerdictId }
import ./tally { Tally }
import ./terms

pub fn story_label(round: Round, story: StoryId) -> Text {
  "{story + 1} \"{round.stories[story].title}\""
}

pub fn listing(round: Round, story: StoryId) -> Text {
  story_label(round, story) + if round.stories[story].is_withdrawn { " (withdrawn)" } else { "" }
}

pub fn verdict_label(round: Round, id: VerdictId) -> Text {
  "{preference(round, id)} ({credit(round, id)})"
}

// A verdict that counts. Above a quorum of 1, it comes with all the other opinions on its pair.
fn link_label(tally: Tally, id: VerdictId) -> Text {
  // So no opinion on an undecided pair is shown this way.
  proved require terms.counts_by_id(tally.round, id)

  if tally.round.quorum == 1 { return verdict_label(tally.round, id) }

  var text = "{preference(tally.round, id)} ({credits(tally.round, tally.in_favor(id))}"
  against = tally.against(id)
  if not against.is_empty() { text += "; against: {credits(tally.round, against)}" }
  text + ")"
}

fn preference(round: Round, id: VerdictId) -> Text {
  verdict = round.verdicts[id]
  "{story_label(round, verdict.stronger)} over {story_label(round, verdict.weaker)}"
}

fn credit(round: Round, id: VerdictId) -> Text {
  "verdict {id + 1}, {round.readers[round.verdicts[id].reader].name}"
}

fn credits(round: Round, ids: [VerdictId]) -> Text { ids.map(id => credit(round, id)).join("; ") }

// Where a pair stands after an answer. With a quorum of 1 that goes without saying.
pub fn decision(tally: Tally, pair: Pair) -> Text {
  if tally.round.quorum == 1 { return "" }
  winner = tally.winner(pair) else return "That pair is undecided.\n"
  "That pair is decided for {story_label(tally.round, winner)}.\n"
}

// This shows nothing of how the stories have fared, so that the reader comes to them unswayed.
pub fn assignment(round: Round, hold: Hold, folder: Str) -> Text {
  Pair { first, second } = hold.pair
  var text = "Which is stronger?\n"
  for story in [first, second] {
    text += "  {story_label(round, story)}  {folder.trim_suffix("/")}/{round.stories[story].file}\n"
  }

  until = time.format(hold.until)[.."YYYY-MM-DDThh:mm".size].replace("T", " ")
  text
    + "Answer `prefer {first + 1} {second + 1}` or `prefer {second + 1} {first + 1}`, "
    + "stronger first. The pair is yours until {until} UTC.\n"
}

pub fn staleness(web: Web, pair: Pair) -> Str {
  if web.is_needed(pair) { return "" }
  "The shortlist doesn't need this answer now. You may still give it, or `release` the pair.\n"
}

pub fn stories(round: Round) -> Text {
  var text = ""
  for story in 0..round.stories.size { text += "{listing(round, story)}\n" }
  text
}

pub fn shortlist(web: Web) -> Text {
  contenders = web.contenders()
  count = "{contenders.size.with_noun("story", "stories")} for {web.round.places.with_noun("place", "places")}"
  var text = if contenders.size <= web.round.places {
    "The shortlist is settled: {count}\n"
  } else {
    "Still in contention: {count}\n"
  }

  for story in contenders { text += "  {story_label(web.round, story)}\n" }
  awaiting = web.unfinished(contenders).awaiting.size
  if awaiting > 0 {
    text += "\n{awaiting.with_noun("pair awaits", "pairs await")} another opinion.\n"
  } else if web.stuck_pair(contenders) is some(Pair { first, second }) {
    text += "\nNo reader may judge the pairs that are left, such as "
      + "{story_label(web.round, first)} and {story_label(web.round, second)}. A new reader could.\n"
  }

  for story in 0..web.round.stories.size {
    if web.exclusion(story) is not none { text += "\n" + why(web, story) }
  }

  if not web.circles().is_empty() { text += "\n" + circles(web) }
  text
}

pub fn why(web: Web, story: StoryId) -> Text {
  label = story_label(web.round, story)
  if web.round.stories[story].is_withdrawn { return "{label} is withdrawn.\n" }
  grounds = web.exclusion(story) else return "{label} isn't excluded.\n"
  "{label} is excluded:\n" + chains(web.tally, story, grounds)
}

// Lays an exclusion's links out as a tree, with each indented below the one that it continues.
fn chains(tally: Tally, story: StoryId, grounds: [VerdictId]) -> Text {
  proved require every id in grounds { terms.counts_by_id(tally.round, id) }

  round = tally.round
  by_weaker = grounds.group_by(id => round.verdicts[id].weaker)
  var text = "", to_show = List<(VerdictId, Int)>(), lower = story, depth = 0
  loop {
    invariant every entry in to_show { grounds.has(entry.0) }

    if by_weaker.get(lower) is some(ids) {
      for id in reverse ids { to_show.push((id, depth + 1)) }
    }

    (id, indent) = to_show.pop() else return text
    text += "{"  ".repeat(indent)}{link_label(tally, id)}\n"
    (lower, depth) = (round.verdicts[id].stronger, indent)
  }
}

// The heading counts only the entries that are listed, so it gives away no others.
pub fn history(round: Round, story: StoryId, entries: [Entry]) -> Text {
  wins = entries.count(entry => entry.outcome is :win).with_noun("win", "wins")
  losses = entries.count(entry => entry.outcome is :loss).with_noun("loss", "losses")
  var text = "{story_label(round, story)} has {wins} and {losses}.\n"
  for entry in entries {
    text += "  {verdict_label(round, entry.id)}{mark(round, entry.outcome)}\n"
  }

  text
}

fn mark(round: Round, outcome: Outcome) -> Text {
  match outcome {
    :win | :loss => ""
    :struck(striker) => " [struck by {round.readers[striker].name}]"
    :withdrawn => " [a story is withdrawn]"
    :connected => " [its reader is connected]"
  }
}

// What to say of a change that has put these verdicts on circles.
pub fn new_circles(web: Web, on_circles: [VerdictId]) -> Str {
  if on_circles.is_empty() {
    ""
  } else if web.are_left_to_readers(on_circles) {
    "That closes a circle, which is left to its readers.\n"
  } else {
    "That closes a circle, which goes to the editor.\n"
  }
}

// What a change did to the exclusions, and whether it closed a circle. An exclusion is reconsidered
// if any verdict behind it has stopped counting, and it may then stand on others.
pub fn consequences(before: Web, after: Web) -> Text {
  var text = ""
  for story, details in after.round.stories {
    if details.is_withdrawn { continue }
    label = story_label(after.round, story)
    match (before.exclusion(story), after.exclusion(story)) {
      (none, none) => {}
      (none, some(_)) => text += "  {label} is now excluded.\n"
      (some(_), none) => text += "  {label} is back in contention.\n"
      (some(grounds), some(_)) => if grounds.any(id => loses_support(before, after, id)) {
        text += "  {label} is still excluded, by other verdicts.\n"
      }
    }
  }

  text + new_circles(after, after.verdicts_on_circles().filter(id => not before.is_on_a_circle(id)))
}

fn loses_support(before: Web, after: Web, link: VerdictId) -> Bool {
  before.tally.in_favor(link).any(id => not after.tally.counts(after.round.verdicts[id]))
}

pub fn circles(web: Web) -> Text {
  var text = ""
  for circle in web.circles() {
    text += heading(web, circle)
    for id in circle { text += "  {link_label(web.tally, id)}\n" }
  }

  if text.is_empty() {
    "There are no circles.\n"
  } else {
    text + "`strike VERDICT` breaks a circle.\n"
  }
}

fn heading(web: Web, circle: [VerdictId]) -> Text {
  on_circle = web.round.verdicts[circle[0]].stronger
  story = web.editors_connection(on_circle) else return "A circle for the editor:\n"
  "A circle for its readers, since the editor is connected to {story_label(web.round, story)}:\n"
}
