// Why the claims about exclusions hold.
part of preferences

spec fn winners(round: Round, ids: [VerdictId]) -> [Int] {
  ids.map(id => Int(round.verdicts.get(id)?.stronger else -1))
}

// All that `exclusion` has found so far does stand above the story.
spec fn Web.has_found(self, story: StoryId, grounds: [VerdictId], above: Set<StoryId>) -> Bool {
  found = winners(@round, grounds)
  lead_up_from(@round, grounds, story)
    and every other in above { found.has(other) }
    and every other in found {
      @is_higher(other, story) and above.has(other) and stands_above(@round, other, story)
    }
}

// It has missed no loss of the stories that it came to before `lower`.
spec fn Web.has_followed(
  self,
  story: StoryId,
  grounds: [VerdictId],
  above: Set<StoryId>,
  climbed: Int,
  lower: StoryId,
) -> Bool {
  found = winners(@round, grounds)
  0 <= climbed <= grounds.size
    and lower == (if climbed == 0 { story } else { found[climbed - 1] })
    and (climbed == 0 or @has_winners_over(story, above))
    and every at in 0..climbed - 1 { @has_winners_over(found[at], above) }
}

spec fn Web.has_winners_of(self, ids: [VerdictId], above: Set<StoryId>) -> Bool {
  every id in ids {
    if is_sound(@round, id) { above.has(@round.verdicts[id].stronger) }
  }
}

spec fn Web.has_winners_over(self, story: Int, above: Set<StoryId>) -> Bool {
  0 <= story < @losses.size and @has_winners_of(@losses[story], above)
}

spec fn keeps_the_rest(round: Round, kept: [StoryId]) -> Bool {
  every story in 0..round.stories.size {
    if is_submitted(round, story) { kept.has(story) or is_crowded_out(round, story) }
  }
}

proof fn extend_chain(round: Round, link: Verdict, story: Int) {
  require is_link(round, link), not is_on_a_circle(round, link)
  require link.weaker == story or stands_above(round, link.weaker, story)
  claim stands_above(round, link.stronger, story)

  prove is_sound_chain(round, Chain { links: [] }.links, story, story)
  prove every chain: Chain {
    if is_sound_chain(round, chain.links, link.weaker, story) {
      stands_above(round, link.stronger, story)
    }
  } by {
    longer_chain(round, link, chain, Chain { links: [link] + chain.links }, story)
  }
}

proof fn longer_chain(round: Round, link: Verdict, chain: Chain, longer: Chain, story: Int) {
  require is_link(round, link), not is_on_a_circle(round, link)
  require longer.links == [link] + chain.links
  claim if is_sound_chain(round, chain.links, link.weaker, story) {
    stands_above(round, link.stronger, story)
  }
}

proof fn crowded_out_by(round: Round, crowd: Crowd, story: Int) {
  require crowd_out(round, crowd.stories, story)
  claim is_crowded_out(round, story)
}

// Each story is kept, or else has a shortlist's worth of others on higher levels.
spec fn Web.keeps_or_outranks(self, kept: [StoryId], story: Int) -> Bool {
  kept.has(story) or any others: List<Int> { @outrank(others, story) }
}

spec fn Web.outrank(self, others: [Int], story: Int) -> Bool {
  crowd_out(@round, others, story) and every other in others { @is_higher(other, story) }
}

spec fn Web.is_higher(self, other: Int, story: Int) -> Bool {
  is_submitted(@round, other) and 0 <= story < @levels.size and @levels[other] > @levels[story]
}

// Climb from an excluded story to one that has no excluded story above it. All of those above that
// one are kept.
proof fn Web.fills_shortlist(self, kept: [StoryId], story: Int) {
  require is_submitted(@round, story), not kept.has(story)
  require every each in 0..@levels.size {
    if is_submitted(@round, each) { @keeps_or_outranks(kept, each) }
  }

  decreases (1 << 32) - @levels[story]
  claim kept.size >= @round.places

  prove every other in 0..@levels.size {
    if @is_higher(other, story) and not kept.has(other) { kept.size >= @round.places }
  } by {
    if @is_higher(other, story) and not kept.has(other) { @fills_shortlist(kept, other) }
  }

  if kept.size < @round.places {
    prove every others: List<Int> { not @outrank(others, story) } by {
      if @outrank(others, story) {
        pigeonhole(others, other => other, kept.map(each => Int(each)))
      }
    }
  }
}

// A climb that has followed every loss has found all the stories that stand above its start.
proof fn Web.too_few_above(self, story: Int, found: [Int], above: Set<StoryId>) {
  require found.size < @round.places
  require every other in above { found.has(other) }
  require @has_winners_over(story, above), every other in found { @has_winners_over(other, above) }
  claim not is_crowded_out(@round, story)

  prove every top: Int {
    if stands_above(@round, top, story) { found.has(top) }
  } by {
    prove every chain: Chain {
      if is_sound_chain(@round, chain.links, top, story) { found.has(top) }
    } by {
      @chain_is_found(story, found, above, chain.links, top)
    }
  }

  prove every crowd: Crowd { not crowd_out(@round, crowd.stories, story) } by {
    if crowd_out(@round, crowd.stories, story) { pigeonhole(crowd.stories, other => other, found) }
  }
}

proof fn Web.chain_is_found(
  self,
  story: Int,
  found: [Int],
  above: Set<StoryId>,
  chain: [Verdict],
  top: Int,
) {
  require every other in above { found.has(other) }
  require @has_winners_over(story, above), every other in found { @has_winners_over(other, above) }
  require is_sound_chain(@round, chain, top, story)
  claim top == story or found.has(top)

  if chain.first() is some(link) {
    @chain_is_found(story, found, above, chain[1..], link.weaker)
  }
}

proof fn too_few_are_better(round: Round, merit: [Int], story: StoryId) {
  require follows_merit(round, merit), is_submitted(round, story)
  require better_stories(round, merit, story).size < round.places
  claim not is_crowded_out(round, story)

  better = better_stories(round, merit, story)
  prove every top: Int {
    if stands_above(round, top, story) { better.has(top) }
  } by {
    prove every chain: Chain {
      if is_chain(round, chain.links, top, story) {
        is_submitted(round, top) and merit[top] > merit[story]
      }
    } by {
      merit_descends(round, merit, chain.links, top, story)
    }
  }

  prove every crowd: Crowd { not crowd_out(round, crowd.stories, story) } by {
    if crowd_out(round, crowd.stories, story) { pigeonhole(crowd.stories, other => other, better) }
  }
}

proof fn merit_descends(round: Round, merit: [Int], chain: [Verdict], top: Int, bottom: StoryId) {
  require follows_merit(round, merit),
    is_submitted(round, bottom),
    is_chain(round, chain, top, bottom)
  claim top == bottom or (is_submitted(round, top) and merit[top] > merit[bottom])

  if chain.first() is some(link) {
    merit_descends(round, merit, chain[1..], link.weaker, bottom)
  }
}

// With a quorum of 1, an opinion against a link would put it on a circle.
proof fn sound_link_is_decided(round: Round, link: Verdict) {
  require is_link(round, link), not is_on_a_circle(round, link)
  claim is_decided_for(round, link.stronger, link.weaker)

  tally.are_supporters(round, link.stronger, link.weaker)
  decided_is_known(round, link.weaker, link.stronger)
  if supporters(round, link.weaker, link.stronger).size > 0 {
    prove terms.prefers(
      round,
      supporters(round, link.weaker, link.stronger)[0],
      link.weaker,
      link.stronger,
    )
  }
}

proof fn one_critic_is_too_few(round: Round, critic: Int, story: Int) {
  require round.quorum > 1
  require every verdict in round.verdicts { verdict.weaker != story or verdict.reader == critic }
  claim not is_crowded_out(round, story)

  prove every verdict in round.verdicts {
    if verdict.weaker == story { not counts(round, verdict) }
  } by {
    tally.are_supporters(round, verdict.stronger, story)
    if verdict.weaker == story {
      pigeonhole(supporters(round, verdict.stronger, story), reader => reader, [critic])
    }
  }

  prove every top: Int {
    every chain: Chain { top == story or not is_chain(round, chain.links, top, story) }
  } by {
    no_chain_to_unbeaten(round, chain.links, top, story)
  }
}

proof fn no_chain_to_unbeaten(round: Round, chain: [Verdict], top: Int, story: Int) {
  require every verdict in round.verdicts { verdict.weaker != story or not counts(round, verdict) }

  claim top == story or not is_chain(round, chain, top, story)

  if chain.first() is some(link) { no_chain_to_unbeaten(round, chain[1..], link.weaker, story) }
}
