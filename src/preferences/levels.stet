// Each story's level, which says at a glance whether two stories are tangled. A library finds the
// levels, and they're checked here. Every chain keeps to its level or goes down, so a verdict
// between two levels can't be on a circle.
part of preferences

spec fn are_levels(round: Round, levels: [u32]) -> Bool {
  levels.size == round.stories.size and every verdict in round.verdicts {
    if counts(round, verdict) { levels[verdict.stronger] >= levels[verdict.weaker] }
  }
}

spec fn are_tangles(round: Round, levels: [u32]) -> Bool {
  levels.size == round.stories.size and every top in 0..levels.size {
    every bottom in 0..levels.size {
      if levels[top] == levels[bottom] { leads_to(round, top, bottom) }
    }
  }
}

// The library's components aren't proved, so this checks what the proofs need of them.
fn confirms_levels(tally: Tally, levels: [u32]) -> Bool {
  claim if result {
    are_levels(tally.round, levels) and are_tangles(tally.round, levels)
  }

  levels.size == tally.round.stories.size
    and no_link_climbs(tally, levels)
    and each_level_is_a_tangle(tally, levels)
}

fn no_link_climbs(tally: Tally, levels: [u32]) -> Bool {
  require levels.size == tally.round.stories.size
  claim result == are_levels(tally.round, levels)

  tally.round.verdicts.all(
    verdict => levels[verdict.stronger] >= levels[verdict.weaker] or not tally.counts(verdict)
  )
}

fn each_level_is_a_tangle(tally: Tally, levels: [u32]) -> Bool {
  require levels.size == tally.round.stories.size
  claim if result { are_tangles(tally.round, levels) }

  round = tally.round
  links = links_within_levels(tally, levels)

  // Most stories have a level to themselves, and a list for each would slow every command.
  var firsts: List<StoryId?> = List.filled(levels.size, none)
  var tangles = Map<u32, List<StoryId>>()
  for story, level in levels {
    invariant every at, tangle in tangles {
      firsts.get(at) is some(some(first)) and tangle.has(first)
    }

    invariant firsts.size == levels.size and every done in 0..story {
      levels[done] < firsts.size
        and firsts[levels[done]] is some(first)
        and (first == done or (tangles.get(levels[done]) is some(tangle) and tangle.has(done)))
    }

    if level >= firsts.size { return false }
    if firsts[level] is some(first) {
      tangles.get_or_insert_by(level, () => [first]).push(story)
    } else {
      firsts[level] = story
    }
  }

  prove every story in 0..levels.size { leads_to(round, story, story) } by {
    chains.no_links(round, story)
  }

  for level, tangle in tangles {
    if not chains.is_tangle(round, tangle, links.get(level) else []) { return false }
  }

  true
}

// For each level, the links whose stories are both on it.
fn links_within_levels(tally: Tally, levels: [u32]) -> Map<u32, List<Verdict>> {
  require levels.size == tally.round.stories.size
  claim every _, links in result {
    every link in links { is_link(tally.round, link) }
  }

  var by_level = Map<u32, List<Verdict>>()
  for verdict in tally.round.verdicts {
    level = levels[verdict.weaker]
    if levels[verdict.stronger] == level and tally.counts(verdict) {
      by_level.get_or_insert(level, []).push(verdict)
    }
  }

  by_level
}

// Whether a chain leads from each story down to the other. A verdict that counts is on a circle
// just when its two stories are tangled.
pub fn Web.are_tangled(self, a: StoryId, b: StoryId) -> Bool {
  claim result == are_tangled(@round, a, b) by { tangle_is_level(@round, @levels, a, b) }

  @levels[a] == @levels[b]
}

// A chain never climbs.
proof fn chain_descends(round: Round, levels: [u32], chain: [Verdict], top: Int, bottom: Int) {
  require are_levels(round, levels), 0 <= top < levels.size
  claim if is_chain(round, chain, top, bottom) {
    0 <= bottom < levels.size and levels[top] >= levels[bottom]
  }

  if chain.size > 0 and is_chain(round, chain, top, bottom) {
    chain_descends(round, levels, chain[1..], chain[0].weaker, bottom)
  }
}

proof fn tangle_is_level(round: Round, levels: [u32], a: Int, b: Int) {
  require are_levels(round, levels), 0 <= a < levels.size, 0 <= b < levels.size
  claim if are_tangled(round, a, b) { levels[a] == levels[b] }

  prove every down: Chain {
    every back: Chain {
      if is_chain(round, down.links, a, b) and is_chain(round, back.links, b, a) {
        levels[a] == levels[b]
      }
    }
  } by {
    chain_descends(round, levels, down.links, a, b)
    chain_descends(round, levels, back.links, b, a)
  }
}
