// The circles among the verdicts that count, and who may break each.
part of preferences

pub fn Web.is_on_a_circle(self, id: VerdictId) -> Bool {
  claim result == (@round.verdicts.get(id) is some(given) and is_on_a_circle(@round, given))

  verdict = @round.verdicts.get(id) else return false
  proof circle_is_tangle(@round, verdict)
  @tally.counts(verdict) and @are_tangled(verdict.stronger, verdict.weaker)
}

pub fn Web.verdicts_on_circles(self) -> List<VerdictId> {
  var ids = List<VerdictId>()
  for id in 0..@round.verdicts.size {
    if @is_on_a_circle(id) { ids.push(id) }
  }

  ids
}

// Short circles, the newest first, that between them have every link that's on one. Each has one
// verdict for each of its links, whose weaker story is the next one's stronger.
pub fn Web.circles(self) -> List<List<VerdictId>> {
  // The editor is shown every verdict that's on a circle, and isn't called if there's none.
  claim every id, verdict in @round.verdicts {
    if is_on_a_circle(@round, verdict) {
      any circle in result { shows(@round, circle, id) }
    }
  }

  claim every circle in result {
    every id in circle { terms.counts_by_id(@round, id) }
  }

  claim result.is_empty() or any verdict in @round.verdicts { is_on_a_circle(@round, verdict) }

  beats = graph_of(@round, @losses)
  var circles = List<List<VerdictId>>(), covered = Set<VerdictId>()
  for id, verdict in reverse @round.verdicts {
    invariant every shown in covered {
      any circle in circles { shows(@round, circle, shown) }
    }

    if not @is_on_a_circle(id) or covered.has(id) { continue }

    way_back = beats.shortest_path(verdict.weaker, story => story == verdict.stronger)
      else panic("a circle leads back to where it began")
    var circle: List<VerdictId> = [id]
    for at in 1..way_back.size {
      circle.push(@verdict_between(way_back[at - 1], way_back[at]))
    }

    covered.extend(@verdicts_shown(circle))
    circles.push(circle)
  }

  circles
}

fn Web.verdicts_shown(self, circle: [VerdictId]) -> List<VerdictId> {
  claim every id in result { shows(@round, circle, id) }

  circle.flat_map(link => @tally.in_favor(link))
}

spec fn shows(round: Round, circle: [VerdictId], id: VerdictId) -> Bool {
  any link in circle { are_one_link(round, link, id) }
}

fn Web.verdict_between(self, stronger: StoryId, weaker: StoryId) -> VerdictId {
  @losses[weaker].first_where(id => @round.verdicts[id].stronger == stronger)
    else panic("each edge of the graph is a verdict")
}

// The lowest story in this one's tangle that the editor is connected to. If there is one, the
// tangle's circles are left to their readers.
pub fn Web.editors_connection(self, story: StoryId) -> StoryId? {
  require story < @losses.size
  claim (result is none) == is_clear_of_tangle(@round, editor, story)
  claim if result is some(lowest) {
    @round.is_connected(editor, lowest)
      and are_tangled(@round, lowest, story)
      and every tie in @round.connections {
        if tie.reader == editor and are_tangled(@round, tie.story, story) { lowest <= tie.story }
      }
  }

  @round.connections
    .filter(tie => tie.reader == editor and @are_tangled(tie.story, story))
    .map(tie => tie.story)
    .min()
}

// Whether the editor has to leave the circles through all of these verdicts to their readers.
pub fn Web.are_left_to_readers(self, on_circles: [VerdictId]) -> Bool {
  // Searching for her connections once for each verdict would be slow on a long circle.
  barred =
    Set.of(@round.connections.filter(tie => tie.reader == editor).map(tie => @levels[tie.story]))
  on_circles.all(id => barred.has(@levels[@round.verdicts[id].stronger]))
}

proof fn circle_is_tangle(round: Round, verdict: Verdict) {
  claim if is_link(round, verdict) {
    is_on_a_circle(round, verdict) == are_tangled(round, verdict.stronger, verdict.weaker)
  }

  if is_link(round, verdict) { chains.one_link(round, verdict) }
}
