// Facts about chains of verdicts, and a check that some stories really are tangled.
import graph
import ./round { Round, StoryId, Verdict }
import ./terms { Chain, is_chain, is_link, leads_to }

// Whether these verdicts lead from each of the stories to every other. It's enough that each story
// can reach the first, and be reached from it.
pub fn is_tangle(round: Round, stories: [StoryId], verdicts: [Verdict]) -> Bool {
  proved require every verdict in verdicts { is_link(round, verdict) }
  claim if result {
    every top in stories {
      every bottom in stories { leads_to(round, top, bottom) }
    }
  }

  first = stories.first() else return true
  above = reached(round, verdicts, first, :up)
  below = reached(round, verdicts, first, :down)
  prove every top in stories {
    every bottom in stories {
      if above.has(top) and below.has(bottom) { leads_to(round, top, bottom) }
    }
  } by {
    join_chains(round, top, first, bottom)
  }

  stories.all(story => above.has(story) and below.has(story))
}

type Direction = up | down

spec fn goes(round: Round, direction: Direction, from: Int, to: Int) -> Bool {
  if direction is :up { leads_to(round, to, from) } else { leads_to(round, from, to) }
}

fn reached(
  round: Round,
  verdicts: [Verdict],
  start: StoryId,
  direction: Direction,
) -> Set<StoryId> {
  proved require every verdict in verdicts { is_link(round, verdict) }
  claim every story in result { goes(round, direction, start, story) }

  var steps = Map<StoryId, List<StoryId>>()
  for verdict in verdicts {
    invariant every from, ends in steps {
      every to in ends { goes(round, direction, from, to) }
    }

    proof one_link(round, verdict)
    match direction {
      :up => steps.get_or_insert(verdict.weaker, []).push(verdict.stronger)
      :down => steps.get_or_insert(verdict.stronger, []).push(verdict.weaker)
    }
  }

  found = graph.reachable([start], story => steps.get(story) else [])
  proof search_is_sound(round, direction, found.keys(), start)
  found
}

// A search that only ever follows chains finds only stories that a chain joins to its start.
proof fn search_is_sound(round: Round, direction: Direction, found: [StoryId], start: Int) {
  require every at, story in found {
    story == start or any earlier in 0..at { goes(round, direction, found[earlier], story) }
  }

  claim every story in found { goes(round, direction, start, story) }

  if found.last() is some(newest) {
    search_is_sound(round, direction, found[..found.size - 1], start)
    no_links(round, start)
    prove every earlier in 0..found.size - 1 {
      if goes(round, direction, found[earlier], newest) { goes(round, direction, start, newest) }
    } by {
      // The first is for a search that goes down, and the second for one that goes up.
      join_chains(round, start, found[earlier], newest)
      join_chains(round, newest, found[earlier], start)
    }
  }
}

pub proof fn no_links(round: Round, story: Int) {
  claim leads_to(round, story, story)

  prove is_chain(round, Chain { links: [] }.links, story, story)
}

pub proof fn one_link(round: Round, link: Verdict) {
  require is_link(round, link)
  claim leads_to(round, link.stronger, link.weaker)

  prove is_chain(round, Chain { links: [link] }.links, link.stronger, link.weaker)
}

pub proof fn join_chains(round: Round, top: Int, middle: Int, bottom: Int) {
  claim if leads_to(round, top, middle) and leads_to(round, middle, bottom) {
    leads_to(round, top, bottom)
  }

  prove every upper: Chain {
    every lower: Chain {
      if is_chain(round, upper.links, top, middle)
          and is_chain(round, lower.links, middle, bottom) {
        leads_to(round, top, bottom)
      }
    }
  } by {
    append_chain(round, upper.links, lower.links, top, middle, bottom)
  }
}

proof fn append_chain(
  round: Round,
  upper: [Verdict],
  lower: [Verdict],
  top: Int,
  middle: Int,
  bottom: Int,
) {
  require is_chain(round, upper, top, middle), is_chain(round, lower, middle, bottom)
  claim is_chain(round, upper + lower, top, bottom)

  if upper.size > 0 {
    append_chain(round, upper[1..], lower, upper[0].weaker, middle, bottom)
  }
}
