// A slow model of the spec's words, which calls none of the program's rules.
import ./round { Pair, Round, Verdict }

pub fn opinions(round: Round) -> List<Verdict> {
  round.verdicts.filter(
    verdict => verdict.struck_by is none and [verdict.stronger, verdict.weaker].all(story => {
      not round.stories[story].is_withdrawn
        and not round.connections.any(tie => tie.reader == verdict.reader and tie.story == story)
    })
  )
}

fn supporters(round: Round, stronger: Size, weaker: Size) -> Int {
  given = opinions(round)
  List
    .filled_by(round.readers.size, reader => Verdict { reader, stronger, weaker })
    .count(verdict => given.has(verdict))
}

pub fn counted_verdicts(round: Round) -> List<Verdict> {
  if round.quorum == 1 { return opinions(round) }

  opinions(round).filter(verdict => {
    in_favor = supporters(round, verdict.stronger, verdict.weaker)
    in_favor >= round.quorum and in_favor > supporters(round, verdict.weaker, verdict.stronger)
  })
}

// The opinions on pairs for which no verdict counts.
pub fn undecided_opinions(round: Round) -> List<Verdict> {
  decided = counted_verdicts(round).map(verdict => [verdict.stronger, verdict.weaker].sorted())
  opinions(round).filter(verdict => not decided.has([verdict.stronger, verdict.weaker].sorted()))
}

// What `history` prints for a caller from whom these verdicts are kept.
pub fn history(round: Round, story: Size, hidden: [Verdict]) -> Text {
  given = opinions(round)
  var lines = "", wins = 0, losses = 0
  for id, verdict in round.verdicts {
    Verdict { reader, stronger, weaker, struck_by } = verdict
    if not [stronger, weaker].has(story) or hidden.has(verdict) { continue }
    lines += "  {label(round, stronger)} over {label(round, weaker)}"
      + " (verdict {id + 1}, {round.readers[reader].name})"
    if struck_by is some(striker) {
      lines += " [struck by {round.readers[striker].name}]"
    } else if round.stories[stronger].is_withdrawn or round.stories[weaker].is_withdrawn {
      lines += " [a story is withdrawn]"
    } else if not given.has(verdict) {
      lines += " [its reader is connected]"
    } else if stronger == story {
      wins += 1
    } else {
      losses += 1
    }

    lines += "\n"
  }

  "{label(round, story)} has {wins} {if wins == 1 { "win" } else { "wins" }}"
    + " and {losses} {if losses == 1 { "loss" } else { "losses" }}.\n{lines}"
}

fn label(round: Round, story: Size) -> Text { "{story + 1} \"{round.stories[story].title}\"" }

// `result[a][b]` is true if a chain of these verdicts leads from a down to b.
pub fn chains(story_count: Size, verdicts: [Verdict]) -> List<List<Bool>> {
  var leads = List.filled(story_count, List.filled(story_count, false))
  for verdict in verdicts { leads[verdict.stronger][verdict.weaker] = true }
  for middle in 0..story_count {
    for a in 0..story_count {
      for b in 0..story_count {
        if leads[a][middle] and leads[middle][b] { leads[a][b] = true }
      }
    }
  }

  leads
}

// The verdicts that count, and are on no circle.
pub fn sound_verdicts(round: Round) -> List<Verdict> {
  counted = counted_verdicts(round)
  leads = chains(round.stories.size, counted)
  counted.filter(verdict => not leads[verdict.weaker][verdict.stronger])
}

pub fn contenders(round: Round) -> List<Size> {
  above = chains(round.stories.size, sound_verdicts(round))
  var left = List<Size>()
  for story in 0..round.stories.size {
    if round.stories[story].is_withdrawn { continue }
    if above.count(row => row[story]) < round.places { left.push(story) }
  }

  left
}

// The pairs of contenders that no chain joins, unless both are sure of a place. A story is sure of
// one if too few contenders could still pass it to fill the shortlist.
pub fn useful_pairs(round: Round) -> List<Pair> {
  (left, leads) = (contenders(round), chains(round.stories.size, counted_verdicts(round)))
  unsure = left.filter(
    story => left.count(other => other != story and not leads[story][other]) >= round.places
  )

  var pairs = List<Pair>()
  for first in left {
    for second in left {
      if first >= second or leads[first][second] or leads[second][first] { continue }
      if unsure.has(first) or unsure.has(second) { pairs.push(Pair { first, second }) }
    }
  }

  pairs
}

pub fn has_opinion(round: Round, reader: Size, pair: Pair) -> Bool {
  opinions(round).any(verdict => verdict.reader == reader and is_on(verdict, pair))
}

pub fn is_on(verdict: Verdict, pair: Pair) -> Bool {
  [pair.first, pair.second] == [verdict.stronger, verdict.weaker].sorted()
}

pub fn may_judge(round: Round, reader: Size, pair: Pair) -> Bool {
  not has_opinion(round, reader, pair)
    and not round.connections.any(
      tie => tie.reader == reader and [pair.first, pair.second].has(tie.story)
    )
}

fn may_anyone_judge(round: Round, pair: Pair) -> Bool {
  List.filled_by(round.readers.size, reader => may_judge(round, reader, pair)).has(true)
}

// The useful pairs that have an opinion and that some reader may judge, by their oldest opinions.
pub fn awaiting_pairs(round: Round) -> List<Pair> {
  useful = useful_pairs(round)
  var pairs = List<Pair>()
  for verdict in opinions(round) {
    pair = useful.first_where(pair => is_on(verdict, pair)) else continue
    if may_anyone_judge(round, pair) { pairs.push_unique(pair) }
  }

  pairs
}

// The stories that the editor is connected to, which lead down to this one and it to them.
pub fn editors_stories_in_tangle(round: Round, story: Size) -> List<Size> {
  leads = chains(round.stories.size, counted_verdicts(round))
  round.connections
    .filter(tie => tie.reader == 0 and leads[tie.story][story] and leads[story][tie.story])
    .map(tie => tie.story)
}

pub fn verdicts_on_circles(round: Round) -> List<Size> {
  (counted, sound) = (counted_verdicts(round), sound_verdicts(round))
  var ids = List<Size>()
  for id, verdict in round.verdicts {
    if counted.has(verdict) and not sound.has(verdict) { ids.push(id) }
  }

  ids
}

pub fn are_left_to_readers(round: Round, on_circles: [Size]) -> Bool {
  on_circles.all(id => not editors_stories_in_tangle(round, round.verdicts[id].weaker).is_empty())
}

fn excluded(round: Round) -> List<Bool> {
  left = contenders(round)
  List.filled_by(round.stories.size, id => not round.stories[id].is_withdrawn and not left.has(id))
}

// The lines that tell of each exclusion that a change has made or lifted, and of a circle it
// closed.
pub fn news(before: Round, after: Round) -> List<Text> {
  (was_out, is_out) = (excluded(before), excluded(after))
  var lines = List<Text>()
  for story, details in after.stories {
    if details.is_withdrawn or was_out[story] == is_out[story] { continue }
    standing = if is_out[story] { "now excluded" } else { "back in contention" }
    lines.push("  {label(after, story)} is {standing}.")
  }

  were_on_circles = verdicts_on_circles(before)
  closed = verdicts_on_circles(after).filter(id => not were_on_circles.has(id))
  if closed.is_empty() { return lines }
  whose = if are_left_to_readers(after, closed) {
    "is left to its readers"
  } else {
    "goes to the editor"
  }

  lines + ["That closes a circle, which {whose}."]
}

// The least of the useful pairs, if nobody may judge any.
pub fn stuck_pair(round: Round) -> Pair? {
  useful = useful_pairs(round)
  if useful.any(pair => may_anyone_judge(round, pair)) { return none }
  useful.min_by(pair => (pair.first, pair.second))
}
