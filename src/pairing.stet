// Chooses a reader's next pair. One that awaits another opinion comes first. Then comes the
// question that others' answers are least likely to settle, and among those, the one that costs
// least.
import bitset { BitSet }
import ./forecast { Forecast, Outlook, future_count, needless_futures }
import ./preferences { Web }
import ./round { Pair, ReaderId, Round, StoryId, pair_of }
import ./terms { has_opinion, is_in_contention, is_open_question, leads_to }

pub type NoPair =
  | settled       // the contenders fit in the shortlist
  | in_progress   // what's left for this reader is in other hands
  | too_risky     // what's left is likely to be settled by pairs that are in other hands
  | has_spoken    // what's left has pairs on which this reader has an opinion
  | connected     // what's left has stories that this reader may not judge
  | with_editor   // what's left is on circles, and the editor may break one
  | with_readers  // what's left is on circles, which are all left to their readers

// The costs lean toward a knockout tournament, in which unbeaten stories with few wins meet first.
// That leaves few stories directly below each winner, so the later places take few comparisons.
// Reading a new story costs as much as several wins, so a reader keeps a winner for a few pairs.
// A win takes a quorum of verdicts.
const cost_of_reading = 5
const cost_per_win = 2
const cost_per_story_above = 12
const cost_per_other_reader = 12

data Contender {
  story: StoryId,
  at_or_above: BitSet,
  outlook: Outlook,
  cost: Int,
  is_sure_of_place: Bool,
}

// `risk` is the number of futures in which the pair is needless.
data Candidate { pair: Pair, risk: Int, cost: Int }

pub fn choose(web: Web, reader: ReaderId, now: Moment, accepts_risk: Bool = false) -> Pair {
  // Both stories are in contention, and no chain joins them.
  claim if succeeds { is_open_question(web.round, result) }

  // The reader may judge both, and nobody has a live hold on the pair.
  claim if succeeds {
    not web.round.is_connected(reader, result.first)
      and not web.round.is_connected(reader, result.second)
      and every hold in web.round.holds { hold.pair != result or hold.until <= now }
  }

  // The reader has no opinion on it yet.
  claim if succeeds { not has_opinion(web.round, reader, result) } by {
    preferences.unknown_is_undecided(web.round, result)
  }

  // Readers are sent home just when the contenders fit in the shortlist.
  claim (fails :settled) == (web.contenders().size <= web.round.places)

  stories = web.contenders()
  if stories.size <= web.round.places { fail NoPair.settled }

  held = web.round.holds.filter(hold => hold.is_live(now)).map(hold => hold.pair)

  // A reader whose hold has lapsed may be halfway through it.
  if web.round.hold_of(reader) is some(own)
      and web.is_needed(own.pair)
      and not held.has(own.pair)
      and not web.tally.has_heard_from(reader, own.pair) {
    return own.pair
  }

  unfinished = web.unfinished(stories)
  awaiting = unfinished.awaiting.filter(pair => not held.has(pair))
  if awaiting.first_where(pair => web.tally.may_judge(reader, pair)) is some(pair) { return pair }

  field = size_up(web, stories, reader, held + awaiting)
  allowed = field.filter(contender => not web.round.is_connected(reader, contender.story))
  judged = web.tally.undecided_pairs_of(reader)
  best = best_candidate(allowed, held + judged)
    else fail why_no_pair(web, reader, field, allowed, judged, unfinished.pairs)

  if best.risk * 2 >= future_count and not accepts_risk { fail NoPair.too_risky }
  best.pair
}

// Lifts each bar on the reader in turn, to find the one that keeps them from a needed pair: others'
// holds, their own opinions and then their connections. If none does, a circle is to blame.
fn why_no_pair(
  web: Web,
  reader: ReaderId,
  field: [Contender],
  allowed: [Contender],
  judged: [Pair],
  unfinished: [Pair],
) -> NoPair {
  if best_candidate(allowed, judged) is not none { return :in_progress }
  if unfinished.any(pair => web.tally.has_heard_from(reader, pair)) { return :has_spoken }
  if best_candidate(field, []) is not none { return :connected }
  if web.are_left_to_readers(web.verdicts_on_circles()) { :with_readers } else { :with_editor }
}

spec fn is_sized_up(round: Round, contender: Contender) -> Bool {
  is_in_contention(round, contender.story)
    and has_all_above(round, contender.story, contender.at_or_above)
}

spec fn has_all_above(round: Round, story: StoryId, above: BitSet) -> Bool {
  every top: StoryId {
    if leads_to(round, top, story) { above.has(top) }
  }
}

// Returns the contenders, cheapest first.
fn size_up(web: Web, stories: [StoryId], reader: ReaderId, pending: [Pair]) -> List<Contender> {
  proved require every story in stories { is_in_contention(web.round, story) }
  claim every contender in result { is_sized_up(web.round, contender) }

  forecast = Forecast.of(web, pending.filter(pair => not web.is_answered(pair)))
  var wins = List.filled(web.losses.size, 0), is_known = List.filled(web.losses.size, false)
  for verdict in web.round.verdicts {
    if web.tally.counts(verdict) { wins[verdict.stronger] += 1 }
    if verdict.reader == reader {
      is_known[verdict.stronger] = true
      is_known[verdict.weaker] = true
    }
  }

  var uppers = List<BitSet>()
  for at, story in stories {
    invariant uppers.size == at
      and every done in 0..at { has_all_above(web.round, stories[done], uppers[done]) }

    uppers.push(BitSet.of(web.at_or_above(story).keys()))
  }

  var at_or_below = List.filled(web.losses.size, 0)
  for upper in uppers {
    for story in upper.iter() { at_or_below[story] += 1 }
  }

  var field = List<Contender>()
  for at, story in stories {
    invariant every contender in field { is_sized_up(web.round, contender) }

    cost = (if is_known[story] { 0 } else { cost_of_reading })
      + cost_per_win * wins[story] / web.round.quorum
      + cost_per_story_above * (uppers[at].count() - 1)
      + cost_per_other_reader * pending.count(pair => pair.has(story))
    field.push(Contender {
      story,
      at_or_above: uppers[at],
      outlook: forecast.outlook(story),
      cost,
      is_sure_of_place: stories.size - at_or_below[story] < web.round.places,
    })
  }

  field.sort_by_int(contender => contender.cost)
  field
}

// The shortlist has no order, so two stories that are both sure of a place needn't meet.
fn is_worth_asking(a: Contender, b: Contender) -> Bool {
  not (a.is_sure_of_place and b.is_sure_of_place)
    and not a.at_or_above.has(b.story)
    and not b.at_or_above.has(a.story)
}

spec fn is_candidate(field: [Contender], taken: [Pair], pair: Pair) -> Bool {
  not taken.has(pair) and any a in field {
    any b in field {
      a.story == pair.first
        and b.story == pair.second
        and not a.at_or_above.has(b.story)
        and not b.at_or_above.has(a.story)
    }
  }
}

// `field` has the cheapest first, so once a pair has no risk, the dearer ones can be skipped.
fn best_candidate(field: [Contender], taken: [Pair]) -> Candidate? {
  claim if result is some(found) { is_candidate(field, taken, found.pair) }

  var best: Candidate? = none
  for at, a in field {
    for b in field[at + 1..] {
      cost = a.cost + b.cost
      if best is some(found) and found.risk == 0 and found.cost <= cost { break }
      if not is_worth_asking(a, b) { continue }

      risk = needless_futures(a.outlook, b.outlook)
      if best is some(found) and (found.risk, found.cost) <= (risk, cost) { continue }
      pair = pair_of(a.story, b.story)
      if not taken.has(pair) { best = Candidate { pair, risk, cost } }
    }
  }

  best
}
