// The web of preferences: what a round's verdicts add up to. It's worked out afresh by each
// command.
import graph { Graph }
import ./round { Pair, Round, StoryId, Verdict, VerdictId }

// `losses` has, for each story, the verdicts that count and call it the weaker. No such verdict
// leads to a higher level, and two stories share a level only if a circle joins them.
pub type Web {
  pub readonly round: read Round,
  pub readonly losses: List<List<VerdictId>>,
  levels: List<u32>,
}

pub fn Web.of(round: Round) -> Web {
  losses = losses_in(round)
  Web { round, losses, levels: graph_of(round, losses).strongly_connected_components().labels }
}

fn losses_in(round: Round) -> List<List<VerdictId>> {
  var losses = List.filled(round.stories.size, List<VerdictId>())
  for id, verdict in round.verdicts {
    if round.counts(verdict) { losses[verdict.weaker].push(id) }
  }

  losses
}

// Each edge goes from the stronger story to the weaker.
fn graph_of(round: Round, losses: [List<VerdictId>]) -> Graph {
  Graph
    .of(losses, (edges, ids) => for id in ids { edges.add(round.verdicts[id].stronger) })
    .reversed()
}

// Whether a verdict that counts lies on a circle.
pub fn Web.is_disputed(self, verdict: Verdict) -> Bool {
  @levels[verdict.stronger] == @levels[verdict.weaker]
}

// Returns the verdicts that exclude a story, if any do. There's one for each place on the
// shortlist. Each puts a different story above this one, or above the winner of an earlier verdict.
pub fn Web.exclusion(self, story: StoryId) -> List<VerdictId>? {
  var grounds = List<VerdictId>(), above = Set<StoryId>(), lower = story, climbed = 0
  loop {
    for id in @losses[lower] {
      verdict = @round.verdicts[id]
      if @is_disputed(verdict) or above.has(verdict.stronger) { continue }
      above.add(verdict.stronger)
      grounds.push(id)
      if grounds.size == @round.places { return grounds }
    }

    lower = @round.verdicts[try grounds.get(climbed)].stronger
    climbed += 1
  }
}

pub fn Web.is_contender(self, story: StoryId) -> Bool {
  not @round.stories[story].is_withdrawn and @exclusion(story) is none
}

// The stories that may yet be on the shortlist. They are the shortlist once they fit in it.
pub fn Web.contenders(self) -> List<StoryId> {
  var contenders = List<StoryId>()
  for story in 0..@round.stories.size {
    if @is_contender(story) { contenders.push(story) }
  }

  contenders
}

pub fn Web.is_settled(self) -> Bool { @contenders().size <= @round.places }

// The story itself, and every story from which a chain leads down to it, disputed or not.
pub fn Web.at_or_above(self, story: StoryId) -> Set<StoryId> {
  graph.reachable([story], lower => @losses[lower].map(id => @round.verdicts[id].stronger))
}

// Whether a chain joins the two stories. If it's disputed, the question is the editor's.
pub fn Web.is_answered(self, pair: Pair) -> Bool {
  @at_or_above(pair.first).has(pair.second) or @at_or_above(pair.second).has(pair.first)
}

// Whether both stories are in contention, and nobody knows which is the stronger.
pub fn Web.is_open(self, pair: Pair) -> Bool {
  @is_contender(pair.first) and @is_contender(pair.second) and not @is_answered(pair)
}

// Short circles, the newest first, that between them have every disputed verdict. In each, a
// verdict's weaker story is the next one's stronger.
pub fn Web.circles(self) -> List<List<VerdictId>> {
  beats = graph_of(@round, @losses)
  var circles = List<List<VerdictId>>(), covered = Set<VerdictId>()
  for id, verdict in reverse @round.verdicts {
    if not @round.counts(verdict) or not @is_disputed(verdict) or covered.has(id) { continue }

    way_back = beats.shortest_path(verdict.weaker, story => story == verdict.stronger)
      else panic("a disputed verdict lies on a circle")
    var circle: List<VerdictId> = [id]
    for at in 1..way_back.size {
      circle.push(@verdict_between(way_back[at - 1], way_back[at]))
    }

    covered.extend(circle)
    circles.push(circle)
  }

  circles
}

fn Web.verdict_between(self, stronger: StoryId, weaker: StoryId) -> VerdictId {
  @losses[weaker].first_where(id => @round.verdicts[id].stronger == stronger)
    else panic("each edge of the graph is a verdict")
}
