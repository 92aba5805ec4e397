// The spec's terms, for claims to use. None of this is built, and it calls none of the program.
import ./round { Name, Pair, Round, Story, Verdict, VerdictId, editor, long_ago }

pub spec fn is_submitted(round: Round, story: Int) -> Bool {
  0 <= story < round.stories.size and not round.stories[story].is_withdrawn
}

// Nobody has struck it, neither story is withdrawn, and its reader is connected to neither.
pub spec fn is_opinion(round: Round, verdict: Verdict) -> Bool {
  verdict.struck_by is none
    and is_submitted(round, verdict.stronger)
    and is_submitted(round, verdict.weaker)
    and every tie in round.connections {
      tie.reader != verdict.reader
        or (tie.story != verdict.stronger and tie.story != verdict.weaker)
    }
}

pub spec fn is_opinion_on(round: Round, verdict: Verdict, pair: Pair) -> Bool {
  is_opinion(round, verdict)
    and min(verdict.stronger, verdict.weaker) == pair.first
    and max(verdict.stronger, verdict.weaker) == pair.second
}

pub spec fn has_opinion(round: Round, reader: Int, pair: Pair) -> Bool {
  any verdict in round.verdicts {
    verdict.reader == reader and is_opinion_on(round, verdict, pair)
  }
}

pub spec fn prefers(round: Round, reader: Int, stronger: Int, weaker: Int) -> Bool {
  any verdict in round.verdicts {
    is_opinion(round, verdict)
      and verdict.reader == reader
      and verdict.stronger == stronger
      and verdict.weaker == weaker
  }
}

pub spec fn supporters(round: Round, stronger: Int, weaker: Int) -> [Int] {
  range_list(0, round.readers.size).filter(reader => prefers(round, reader, stronger, weaker))
}

// A quorum of different readers prefer the winner, and they outnumber those who prefer the loser.
pub spec fn is_decided_for(round: Round, winner: Int, loser: Int) -> Bool {
  support = supporters(round, winner, loser).size
  support >= round.quorum and support > supporters(round, loser, winner).size
}

// Above a quorum of 1, only the winning opinions of a decided pair count.
pub spec fn counts(round: Round, verdict: Verdict) -> Bool {
  is_opinion(round, verdict)
    and (round.quorum == 1 or is_decided_for(round, verdict.stronger, verdict.weaker))
}

// It's an opinion, and its pair isn't decided either way.
pub spec fn is_undecided(round: Round, verdict: Verdict) -> Bool {
  round.quorum > 1
    and is_opinion(round, verdict)
    and not is_decided_for(round, verdict.stronger, verdict.weaker)
    and not is_decided_for(round, verdict.weaker, verdict.stronger)
}

// The two rounds have the same record, though they may not have the same stories withdrawn.
pub spec fn are_alike_but_for_withdrawals(one: Round, other: Round) -> Bool {
  one.quorum == other.quorum
    and one.stories.size == other.stories.size
    and one.readers == other.readers
    and one.connections == other.connections
    and one.verdicts == other.verdicts
}

// It's an opinion on an undecided pair, or would be after some withdrawals and reinstatements.
pub spec fn is_hidden(round: Round, verdict: Verdict) -> Bool {
  any other: Round {
    are_alike_but_for_withdrawals(round, other) and is_undecided(other, verdict)
  }
}

pub spec fn is_link(round: Round, verdict: Verdict) -> Bool {
  round.verdicts.has(verdict) and counts(round, verdict)
}

// The two verdicts are shown on one line.
pub spec fn are_one_link(round: Round, a: VerdictId, b: VerdictId) -> Bool {
  a == b
    or (round.quorum > 1
      and round.verdicts.get(a)?.stronger == round.verdicts.get(b)?.stronger
      and round.verdicts.get(a)?.weaker == round.verdicts.get(b)?.weaker)
}

// These are verdicts of the round's that count, and they lead from `top` down to `bottom`.
pub spec fn is_chain(round: Round, chain: [Verdict], top: Int, bottom: Int) -> Bool {
  link = chain.first() else return top == bottom
  is_link(round, link) and link.stronger == top and is_chain(round, chain[1..], link.weaker, bottom)
}

// Unlike a List in a claim, this may be of any length.
pub spec data Chain { links: List<Verdict> }

pub spec fn leads_to(round: Round, top: Int, bottom: Int) -> Bool {
  any chain: Chain { is_chain(round, chain.links, top, bottom) }
}

pub spec fn is_on_a_circle(round: Round, verdict: Verdict) -> Bool {
  counts(round, verdict) and leads_to(round, verdict.weaker, verdict.stronger)
}

pub spec fn are_tangled(round: Round, a: Int, b: Int) -> Bool {
  leads_to(round, a, b) and leads_to(round, b, a)
}

// None of its links is on a circle.
pub spec fn is_sound_chain(round: Round, chain: [Verdict], top: Int, bottom: Int) -> Bool {
  is_chain(round, chain, top, bottom) and every link in chain { not is_on_a_circle(round, link) }
}

pub spec fn stands_above(round: Round, top: Int, bottom: Int) -> Bool {
  top != bottom and any chain: Chain { is_sound_chain(round, chain.links, top, bottom) }
}

// There's a different one of these for each place on the shortlist, and all stand above the story.
pub spec fn crowd_out(round: Round, others: [Int], story: Int) -> Bool {
  others.size == round.places
    and every i in 0..others.size {
      every j in 0..i { others[i] != others[j] }
    }
    and every other in others { stands_above(round, other, story) }
}

pub spec data Crowd { stories: List<Int> }

pub spec fn is_crowded_out(round: Round, story: Int) -> Bool {
  any crowd: Crowd { crowd_out(round, crowd.stories, story) }
}

pub spec fn is_in_contention(round: Round, story: Int) -> Bool {
  is_submitted(round, story) and not is_crowded_out(round, story)
}

// A chain joins the two stories, one way or the other.
pub spec fn is_known(round: Round, pair: Pair) -> Bool {
  leads_to(round, pair.first, pair.second) or leads_to(round, pair.second, pair.first)
}

pub spec fn is_open_question(round: Round, pair: Pair) -> Bool {
  is_in_contention(round, pair.first)
    and is_in_contention(round, pair.second)
    and not is_known(round, pair)
}

// Each story has some merit, and every verdict that counts prefers the one that has more.
pub spec fn follows_merit(round: Round, merit: [Int]) -> Bool {
  merit.size == round.stories.size and every verdict in round.verdicts {
    if counts(round, verdict) { merit[verdict.stronger] > merit[verdict.weaker] }
  }
}

pub spec fn better_stories(round: Round, merit: [Int], story: Int) -> [Int] {
  require merit.size == round.stories.size, 0 <= story < merit.size

  range_list(0, merit.size)
    .filter(other => is_submitted(round, other) and merit[other] > merit[story])
}

pub spec fn counts_by_id(round: Round, id: VerdictId) -> Bool {
  id < round.verdicts.size and counts(round, round.verdicts[id])
}

// A verdict on the record that counts, and lies on no circle.
pub spec fn is_sound(round: Round, id: VerdictId) -> Bool {
  id < round.verdicts.size
    and counts(round, round.verdicts[id])
    and not is_on_a_circle(round, round.verdicts[id])
}

// These verdicts form chains up from the story by themselves. Each is sound, and puts a new story
// above either that one or the winner of an earlier verdict.
pub spec fn lead_up_from(round: Round, ids: [VerdictId], story: Int) -> Bool {
  every id in ids { is_sound(round, id) } and every at, id in ids {
    verdict = round.verdicts[id]
    verdict.stronger != story
      and every earlier in 0..at { round.verdicts[ids[earlier]].stronger != verdict.stronger }
      and (verdict.weaker == story
        or any earlier in 0..at { round.verdicts[ids[earlier]].stronger == verdict.weaker })
  }
}

// Every declaration and verdict is still on the record, and names the same reader and stories. A
// verdict may have been struck since, but one that was struck stays so. The quorum is no lower.
pub spec fn loses_nothing(was: Round, now: Round) -> Bool {
  was.quorum <= now.quorum
    and was.connections.is_prefix_of(now.connections)
    and was.readers.is_prefix_of(now.readers)
    and was.stories.size <= now.stories.size
    and every id, story in was.stories {
      now.stories[id] == Story { ..story, is_withdrawn: now.stories[id].is_withdrawn }
    }
    and was.verdicts.size <= now.verdicts.size
    and every id, verdict in was.verdicts {
      now.verdicts[id]
        == Verdict { ..verdict, struck_by: verdict.struck_by else now.verdicts[id].struck_by }
    }
}

// Whoever gave or struck a verdict in between had no connection to either of its stories.
pub spec fn is_judged_impartially(was: Round, now: Round) -> Bool {
  every id, verdict in now.verdicts {
    every tie in was.connections {
      if tie.story == verdict.stronger or tie.story == verdict.weaker {
        if id < was.verdicts.size {
          verdict == was.verdicts[id] or verdict.struck_by != tie.reader
        } else {
          verdict.reader != tie.reader
        }
      }
    }
  }
}

// No verdict that was given or struck in between is on a withdrawn story.
pub spec fn judges_only_submissions(was: Round, now: Round) -> Bool {
  every id, verdict in now.verdicts {
    was.verdicts.get(id) == verdict
      or (is_submitted(was, verdict.stronger) and is_submitted(was, verdict.weaker))
  }
}

// A verdict that was struck in between was struck by its own reader, or else by the editor while
// it lay on a circle.
pub spec fn overrules_only_on_circles(was: Round, now: Round) -> Bool {
  was.verdicts.size <= now.verdicts.size and every id, verdict in was.verdicts {
    striker = now.verdicts[id].struck_by
    striker == verdict.struck_by
      or striker == verdict.reader
      or (striker == editor and is_on_a_circle(was, verdict))
  }
}

// The reader has no connection to any story of this one's tangle.
pub spec fn is_clear_of_tangle(round: Round, reader: Int, story: Int) -> Bool {
  every tie in round.connections {
    tie.reader != reader or not are_tangled(round, tie.story, story)
  }
}

// Whoever struck another reader's verdict in between had no connection to its tangle.
pub spec fn overrules_impartially(was: Round, now: Round) -> Bool {
  was.verdicts.size <= now.verdicts.size and every id, verdict in was.verdicts {
    if now.verdicts[id].struck_by is some(striker) and verdict.struck_by is none {
      striker == verdict.reader or is_clear_of_tangle(was, striker, verdict.stronger)
    }
  }
}

// Any pair that was dealt in between was an open question.
pub spec fn deals_only_open_questions(was: Round, now: Round) -> Bool {
  every hold in now.holds { was.holds.has(hold) or is_open_question(was, hold.pair) }
}

// Whoever was dealt a pair in between had no opinion on it.
pub spec fn asks_nobody_twice(was: Round, now: Round) -> Bool {
  every hold in now.holds {
    was.holds.has(hold) or hold.until <= long_ago or not has_opinion(was, hold.reader, hold.pair)
  }
}

// No pair has come to have two holders, whatever the clock may say later.
pub spec fn deals_each_pair_once(was: Round, now: Round) -> Bool {
  every one in now.holds {
    every other in now.holds {
      if one != other
          and one.pair == other.pair
          and one.until > long_ago
          and other.until > long_ago {
        was.holds.has(one) and was.holds.has(other)
      }
    }
  }
}

// No other reader has gained a pair, or lost one that was still theirs at that moment.
pub spec fn leaves_others_their_pairs(was: Round, now: Round, reader: Int, at: Moment) -> Bool {
  every hold in now.holds {
    hold.reader == reader or was.holds.has(hold) or hold.until <= long_ago
  }
    and every hold in was.holds {
      hold.reader == reader or hold.until <= at or now.holds.has(hold)
    }
}

pub spec fn changes_no_other_story(was: Round, now: Round, story: Int) -> Bool {
  was.stories.size == now.stories.size
    and every id, details in was.stories { id == story or now.stories[id] == details }
}

pub spec fn is_shared(round: Round, account: Int) -> Bool {
  round.readers.count(reader => reader.account == account) > 1
}

// Nothing was dealt, judged, struck or declared in this reader's name in between.
spec fn does_nothing_as(was: Round, now: Round, reader: Int) -> Bool {
  every hold in now.holds {
    hold.reader != reader or was.holds.has(hold) or hold.until <= long_ago
  }
    and every tie in now.connections { tie.reader != reader or was.connections.has(tie) }
    and every id, verdict in now.verdicts {
      if id < was.verdicts.size {
        verdict == was.verdicts[id] or verdict.struck_by != reader
      } else {
        verdict.reader != reader
      }
    }
}

// Of the readers who share an account, only the one with this name has acted, if any has.
pub spec fn acts_only_as_named(was: Round, now: Round, name: Name?) -> Bool {
  every id, reader in was.readers {
    if is_shared(was, reader.account) and name != reader.name { does_nothing_as(was, now, id) }
  }
}

// The rules for what one command may do to a round.
pub spec fn is_fair_change(was: Round, now: Round) -> Bool {
  loses_nothing(was, now)
    and is_judged_impartially(was, now)
    and judges_only_submissions(was, now)
    and overrules_only_on_circles(was, now)
    and overrules_impartially(was, now)
    and deals_only_open_questions(was, now)
    and asks_nobody_twice(was, now)
    and deals_each_pair_once(was, now)
}
