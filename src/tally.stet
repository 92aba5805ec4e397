// Adds up the opinions on each pair, to say which verdicts count toward the web of preferences.
import ./round { Pair, ReaderId, Round, StoryId, Verdict, VerdictId, pair_of }
import ./terms

// `opinions` has each pair's in order of number, and the pairs in order of their oldest. With a
// quorum of 1 every opinion counts by itself, so none is listed.
pub type Tally { pub readonly round: read Round, opinions: Map<Pair, List<VerdictId>> }
  claim lists_only_opinions(@round, @opinions)
  claim @round.quorum == 1 or lists_every_opinion(@round, @opinions)

spec fn lists_only_opinions(round: Round, opinions: Map<Pair, List<VerdictId>>) -> Bool {
  every pair, ids in opinions {
    ids.size > 0 and every id in ids {
      id < round.verdicts.size and terms.is_opinion_on(round, round.verdicts[id], pair)
    }
  }
}

spec fn lists_every_opinion(round: Round, opinions: Map<Pair, List<VerdictId>>) -> Bool {
  every id, verdict in round.verdicts {
    if terms.is_opinion(round, verdict) {
      opinions.get(verdict.pair()) is some(ids) and ids.has(id)
    }
  }
}

pub fn Tally.of(round: Round) -> Tally {
  claim identical(result.round, round)

  var opinions = Map<Pair, List<VerdictId>>()
  if round.quorum == 1 { return Tally { round, opinions } }

  for id, verdict in round.verdicts {
    if round.is_opinion(verdict) { opinions.get_or_insert(verdict.pair(), []).push(id) }
  }

  Tally { round, opinions }
}

// Whether a verdict is part of the web of preferences.
pub fn Tally.counts(self, verdict: Verdict) -> Bool {
  claim result == terms.counts(@round, verdict)

  @round.is_opinion(verdict)
    and (@round.quorum == 1 or @is_decided_for(verdict.stronger, verdict.weaker))
}

// Whether a verdict is an opinion on a pair that's undecided. With a quorum of 1, none is.
pub fn Tally.is_undecided(self, verdict: Verdict) -> Bool {
  claim result == terms.is_undecided(@round, verdict)

  @round.quorum > 1 and @round.is_opinion(verdict) and @winner(verdict.pair()) is none
}

// The story that a pair is decided for.
pub fn Tally.winner(self, pair: Pair) -> StoryId? {
  require @round.quorum > 1
  claim (result == pair.first) == terms.is_decided_for(@round, pair.first, pair.second)
  claim (result == pair.second) == terms.is_decided_for(@round, pair.second, pair.first)
  claim if result is some(story) { pair.has(story) }

  if @is_decided_for(pair.first, pair.second) { return pair.first }
  if @is_decided_for(pair.second, pair.first) { return pair.second }
  none
}

// The verdicts that make one link with this one, which counts. With a quorum of 1, each is a link
// by itself.
pub fn Tally.in_favor(self, id: VerdictId) -> List<VerdictId> {
  claim every other in result { terms.are_one_link(@round, id, other) }

  verdict = @round.verdicts[id]
  if @round.quorum == 1 { [id] } else { @preferring(verdict.stronger, verdict.weaker) }
}

// The opinions that this verdict's link has outvoted.
pub fn Tally.against(self, id: VerdictId) -> List<VerdictId> {
  verdict = @round.verdicts[id]
  @preferring(verdict.weaker, verdict.stronger)
}

// The pairs whose opinions don't count yet, beginning with the one that has the oldest.
pub fn Tally.undecided_pairs(self) -> List<Pair> {
  @opinions.keys().filter(pair => @winner(pair) is none)
}

// Those of them on which the reader has an opinion.
pub fn Tally.undecided_pairs_of(self, reader: ReaderId) -> List<Pair> {
  claim every pair: Pair {
    if @round.quorum > 1 and terms.has_opinion(@round, reader, pair) {
      result.has(pair)
        or terms.is_decided_for(@round, pair.first, pair.second)
        or terms.is_decided_for(@round, pair.second, pair.first)
    }
  }

  @undecided_pairs().filter(pair => @has_heard_from(reader, pair))
}

// Whether the reader's own opinion bars them from the pair. With a quorum of 1 there's no need,
// since any opinion answers its pair for everyone.
pub fn Tally.has_heard_from(self, reader: ReaderId, pair: Pair) -> Bool {
  claim if @round.quorum > 1 { result == terms.has_opinion(@round, reader, pair) }

  @opinions.get(pair) is some(ids) and ids.any(id => @round.verdicts[id].reader == reader)
}

pub fn Tally.may_judge(self, reader: ReaderId, pair: Pair) -> Bool {
  not @has_heard_from(reader, pair)
    and not @round.is_connected(reader, pair.first)
    and not @round.is_connected(reader, pair.second)
}

pub fn Tally.may_anyone_judge(self, pair: Pair) -> Bool {
  for reader in 0..@round.readers.size {
    if @may_judge(reader, pair) { return true }
  }

  false
}

fn Tally.is_decided_for(self, winner: StoryId, loser: StoryId) -> Bool {
  require @round.quorum > 1, winner != loser
  claim result == terms.is_decided_for(@round, winner, loser)

  support = @support(winner, loser)
  support >= @round.quorum and support > @support(loser, winner)
}

// How many different readers prefer the one story to the other.
fn Tally.support(self, stronger: StoryId, weaker: StoryId) -> Int {
  require @round.quorum > 1, stronger != weaker
  claim result == terms.supporters(@round, stronger, weaker).size

  readers = Set.of(@preferring(stronger, weaker).map(id => @round.verdicts[id].reader))
  proof are_all_supporters(@round, stronger, weaker, readers.keys().map(reader => Int(reader)))
  readers.size
}

pub proof fn are_supporters(round: Round, stronger: Int, weaker: Int) {
  claim every reader in terms.supporters(round, stronger, weaker) {
    terms.prefers(round, reader, stronger, weaker)
  }

  claim terms.supporters(round, stronger, weaker).all_distinct(reader => reader)
  claim every verdict in round.verdicts {
    if terms.is_opinion(round, verdict)
        and verdict.stronger == stronger
        and verdict.weaker == weaker {
      terms.supporters(round, stronger, weaker).has(verdict.reader)
    }
  } by {
    prove range_list(0, round.readers.size)[verdict.reader] == verdict.reader
  }
}

proof fn are_all_supporters(round: Round, stronger: Int, weaker: Int, readers: [Int]) {
  require readers.all_distinct(reader => reader)
  require every reader in readers { terms.prefers(round, reader, stronger, weaker) }
  require every reader in 0..round.readers.size {
    if terms.prefers(round, reader, stronger, weaker) { readers.has(reader) }
  }

  claim readers.size == terms.supporters(round, stronger, weaker).size

  supporters = terms.supporters(round, stronger, weaker)
  are_supporters(round, stronger, weaker)
  pigeonhole(readers, reader => reader, supporters)
  pigeonhole(supporters, reader => reader, readers)
}

// A pair's support doesn't depend on which other stories are withdrawn.
pub proof fn have_same_support(one: Round, other: Round, stronger: Int, weaker: Int) {
  require terms.are_alike_but_for_withdrawals(one, other)
  require terms.is_submitted(one, stronger), terms.is_submitted(one, weaker)
  require terms.is_submitted(other, stronger), terms.is_submitted(other, weaker)
  claim terms.supporters(one, stronger, weaker).size
    == terms.supporters(other, stronger, weaker).size

  are_supporters(one, stronger, weaker)
  are_all_supporters(other, stronger, weaker, terms.supporters(one, stronger, weaker))
}

// The opinions that prefer the one story to the other, in order of number.
fn Tally.preferring(self, stronger: StoryId, weaker: StoryId) -> List<VerdictId> {
  require stronger != weaker
  claim every id in result {
    id < @round.verdicts.size and is_for(@round, id, stronger, weaker)
  }

  claim @round.quorum == 1 or every id in 0..@round.verdicts.size {
    if is_for(@round, id, stronger, weaker) { result.has(id) }
  }

  ids = @opinions.get(pair_of(stronger, weaker)) else return []
  ids.filter(id => @round.verdicts[id].stronger == stronger)
}

spec fn is_for(round: Round, id: Int, stronger: Int, weaker: Int) -> Bool {
  round.verdicts.get(id) is some(verdict)
    and terms.is_opinion(round, verdict)
    and verdict.stronger == stronger
    and verdict.weaker == weaker
}
