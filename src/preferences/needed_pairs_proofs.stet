// Why the claims about the pairs that a chain joins hold.
part of preferences

// All that `at_or_above` has found so far is at or above the story.
spec fn Web.has_reached(self, story: StoryId, above: Set<StoryId>, to_follow: [StoryId]) -> Bool {
  above.has(story)
    and every found in above { found < @losses.size and leads_to(@round, found, story) }
    and every found in to_follow { above.has(found) }
}

spec fn Web.has_all_winners(self, ids: [VerdictId], above: Set<StoryId>) -> Bool {
  every id in ids {
    @round.verdicts.get(id) is some(verdict) and above.has(verdict.stronger)
  }
}

spec fn is_closed_upward(round: Round, stories: Set<StoryId>) -> Bool {
  every verdict in round.verdicts {
    if counts(round, verdict) and stories.has(verdict.weaker) { stories.has(verdict.stronger) }
  }
}

proof fn Web.misses_no_chain(self, stories: Set<StoryId>, story: StoryId) {
  require is_closed_upward(@round, stories), stories.has(story)
  claim every top: StoryId {
    if leads_to(@round, top, story) { stories.has(top) }
  }

  prove every top: StoryId {
    every chain: Chain {
      if is_chain(@round, chain.links, top, story) { stories.has(top) }
    }
  } by {
    chain_stays_inside(@round, stories, chain.links, top, story)
  }
}

proof fn chain_stays_inside(
  round: Round,
  stories: Set<StoryId>,
  chain: [Verdict],
  top: StoryId,
  bottom: StoryId,
) {
  require is_closed_upward(round, stories), stories.has(bottom), is_chain(round, chain, top, bottom)
  claim stories.has(top)

  if chain.first() is some(link) {
    chain_stays_inside(round, stories, chain[1..], link.weaker, bottom)
  }
}

proof fn decided_is_known(round: Round, winner: Int, loser: Int) {
  claim if is_decided_for(round, winner, loser) { leads_to(round, winner, loser) }
  claim every verdict in round.verdicts {
    if counts(round, verdict) { leads_to(round, verdict.stronger, verdict.weaker) }
  }

  prove every verdict in round.verdicts {
    if counts(round, verdict) { leads_to(round, verdict.stronger, verdict.weaker) }
  } by {
    if counts(round, verdict) { chains.one_link(round, verdict) }
  }

  if is_decided_for(round, winner, loser) {
    // Any one supporter's verdict is a chain of one link.
    prove terms.prefers(round, supporters(round, winner, loser)[0], winner, loser)
  }
}

// Any opinion on a pair that no chain joins is one that doesn't count yet.
pub proof fn unknown_is_undecided(round: Round, pair: Pair) {
  require not is_known(round, pair)
  claim not is_decided_for(round, pair.first, pair.second)
  claim not is_decided_for(round, pair.second, pair.first)
  claim round.quorum > 1
    or every verdict in round.verdicts { not is_opinion_on(round, verdict, pair) }

  // A decision for the first story would join the two.
  decided_is_known(round, pair.first, pair.second)

  // So would one for the second.
  decided_is_known(round, pair.second, pair.first)
}
