// Which pairs the shortlist still needs, and whether any reader is left to judge them.
part of preferences

// The story itself, and every story from which a chain leads down to it, even along a circle.
pub fn Web.at_or_above(self, story: StoryId) -> Set<StoryId> {
  require story < @losses.size
  claim every top: StoryId { result.has(top) == leads_to(@round, top, story) }

  var above = Set.of([story]), to_follow: List<StoryId> = [story]
  proof chains.no_links(@round, story)
  while to_follow.pop() is some(lower) {
    invariant @has_reached(story, above, to_follow)
    invariant every found in above {
      to_follow.has(found) or @has_all_winners(@losses[found], above)
    }

    for done, id in @losses[lower] {
      invariant @has_reached(story, above, to_follow) and above.has(lower)
      invariant every found in above {
        found == lower or to_follow.has(found) or @has_all_winners(@losses[found], above)
      }

      invariant @has_all_winners(@losses[lower][..done], above)

      verdict = @round.verdicts[id]
      proof chains.one_link(@round, verdict)
      proof chains.join_chains(@round, verdict.stronger, lower, story)
      if above.add(verdict.stronger) { to_follow.push(verdict.stronger) }
    }
  }

  proof @misses_no_chain(above, story)
  above
}

// Whether a chain joins the two stories. It may run along a circle, and then the pair waits for
// that to be broken, by the editor or by its readers.
pub fn Web.is_answered(self, pair: Pair) -> Bool {
  claim result == is_known(@round, pair)

  @at_or_above(pair.first).has(pair.second) or @at_or_above(pair.second).has(pair.first)
}

// Whether both stories are in contention, and nobody knows which is the stronger.
pub fn Web.is_open(self, pair: Pair) -> Bool {
  claim result == is_open_question(@round, pair)

  @is_contender(pair.first) and @is_contender(pair.second) and not @is_answered(pair)
}

// Whether the shortlist needs the answer. It has no order, so two stories that are both sure of a
// place needn't meet. Once it's settled, every contender is sure.
pub fn Web.is_needed(self, pair: Pair) -> Bool {
  claim if result { is_open_question(@round, pair) }

  @is_open(pair) and not @are_sure_of_places(pair, graph_of(@round, @losses), @contenders())
}

// Each list begins with the pair that has the oldest opinion.
pub data Unfinished {
  pairs: List<Pair> = [],  // the needed pairs that have an opinion
  // those of them that some reader may judge, whether or not they're held
  awaiting: List<Pair> = [],
}

// It takes the list from `contenders`, which is too slow to work out twice.
pub fn Web.unfinished(self, contenders: [StoryId]) -> Unfinished {
  claim every pair in result.pairs { is_open_question(@round, pair) }
  claim every pair in result.awaiting { is_open_question(@round, pair) }

  open = @tally.undecided_pairs().filter(pair => @is_open(pair))
  if open.is_empty() { return Unfinished {} }

  beats = graph_of(@round, @losses)
  pairs = open.filter(pair => not @are_sure_of_places(pair, beats, contenders))
  Unfinished { awaiting: pairs.filter(pair => @tally.may_anyone_judge(pair)), pairs }
}

// Too few contenders could still pass either story to fill the shortlist.
fn Web.are_sure_of_places(self, pair: Pair, beats: Graph, contenders: [StoryId]) -> Bool {
  [pair.first, pair.second].all(
    story => out_of_reach(beats, story, contenders).size < @round.places
  )
}

// Those of the stories that the graph doesn't lead to from this one.
fn out_of_reach(edges: Graph, from: StoryId, stories: [StoryId]) -> List<StoryId> {
  // allow(slow-guard): the list that it checks has one story.
  is_reached = edges.reached([from])
  stories.filter(story => not is_reached[story])
}

// The first pair that's needed, if there is one and no reader may judge any. It takes the list from
// `contenders`, which is too slow to work out twice.
pub fn Web.stuck_pair(self, contenders: [StoryId]) -> Pair? {
  // Most rounds are settled, or have a reader who may judge anything, and so need no search.
  if contenders.size <= @round.places { return none }
  connected_readers = Set.of(@round.connections.map(tie => tie.reader))
  if @round.quorum == 1 and connected_readers.size < @round.readers.size { return none }

  beats = graph_of(@round, @losses)
  (loses_to, ties) = (beats.reversed(), Set.of(@round.connections))
  var firsts = List<Pair>(), searched = Set<u32>()

  // A needed pair has a story that isn't sure of a place, and a rival that no chain joins it to.
  // Stories in one tangle are joined to the same others, so one search does for them all.
  for story in contenders {
    if not searched.add(@levels[story]) { continue }
    could_pass = out_of_reach(beats, story, contenders)
    if could_pass.size < @round.places { continue }

    rivals = out_of_reach(loses_to, story, could_pass)
    rival = rivals.first() else continue
    tangle = contenders.filter(other => @are_tangled(story, other))
    for reader in 0..@round.readers.size {
      if @may_compare_any(ties, reader, tangle, rivals) { return none }
    }

    firsts.push(pair_of(story, rival))
  }

  firsts.min_by(pair => (pair.first, pair.second))
}

// Whether the reader may judge any of the stories against any of the rivals. Once their connections
// are left out, each pair that's tried in vain is one of their own opinions, so few are.
fn Web.may_compare_any(
  self,
  ties: Set<Connection>,
  reader: ReaderId,
  stories: [StoryId],
  rivals: [StoryId],
) -> Bool {
  allowed = stories.filter(story => not ties.has(Connection { reader, story }))
  not allowed.is_empty() and rivals.any(rival => {
    not ties.has(Connection { reader, story: rival })
      and allowed.any(story => not @tally.has_heard_from(reader, pair_of(story, rival)))
  })
}
