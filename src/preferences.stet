// The web of preferences: what a round's verdicts add up to. It's worked out afresh by each
// command. This file builds it, and each part does one job with it.
part preferences/circles
part preferences/exclusions
part preferences/exclusions_proofs
part preferences/levels
part preferences/needed_pairs
part preferences/needed_pairs_proofs

import graph { Graph }
import ./chains
import ./round { Connection, Pair, ReaderId, Round, StoryId, Verdict, VerdictId, editor, pair_of }
import ./tally { Tally }
import ./terms {
  Chain, Crowd, are_one_link, are_tangled, better_stories, crowd_out, follows_merit, is_chain,
  is_clear_of_tangle, is_on_a_circle, is_crowded_out, is_decided_for, is_opinion, is_opinion_on,
  supporters, is_sound, is_sound_chain, is_submitted, is_in_contention, is_known, is_link,
  is_open_question, leads_to, counts, lead_up_from, stands_above,
}

// `losses` has, for each story, the verdicts that count and call it the weaker. No such verdict
// leads to a higher level, and two stories share a level only if they're tangled: each leads down
// to the other.
pub type Web {
  pub readonly round: read Round,
  pub readonly tally: Tally,
  pub readonly losses: List<List<VerdictId>>,
  levels: List<u32>,
}
  claim identical(@tally.round, @round)
  claim are_losses(@round, @losses)
  claim are_levels(@round, @levels)
  claim are_tangles(@round, @levels)

spec fn are_losses(round: Round, losses: [List<VerdictId>]) -> Bool {
  losses.size == round.stories.size
    and every story, ids in losses {
      every id in ids {
        id < round.verdicts.size
          and round.verdicts[id].weaker == story
          and counts(round, round.verdicts[id])
      }
    }
    and every id, verdict in round.verdicts {
      if counts(round, verdict) { losses[verdict.weaker].has(id) }
    }
}

pub fn Web.of(round: Round) -> Web {
  claim identical(result.round, round)

  tally = Tally.of(round)
  losses = losses_in(tally)
  levels = graph_of(round, losses).strongly_connected_components().labels
  if not confirms_levels(tally, levels) { panic("the levels are the graph's components") }
  Web { round, tally, losses, levels }
}

fn losses_in(tally: Tally) -> List<List<VerdictId>> {
  claim are_losses(tally.round, result)

  var losses = List.filled(tally.round.stories.size, List<VerdictId>())
  for id, verdict in tally.round.verdicts {
    if tally.counts(verdict) { losses[verdict.weaker].push(id) }
  }

  losses
}

// Each edge goes from the stronger story to the weaker.
fn graph_of(round: Round, losses: [List<VerdictId>]) -> Graph {
  Graph
    .of(losses, (edges, ids) => for id in ids { edges.add(round.verdicts[id].stronger) })
    .reversed()
}
