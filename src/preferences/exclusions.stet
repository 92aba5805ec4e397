// Which stories are excluded, and by which verdicts.
part of preferences

// Returns the verdicts that exclude a story, if any do. There's one for each place on the
// shortlist. Each puts a different story above this one, or above the winner of an earlier verdict.
pub fn Web.exclusion(self, story: StoryId) -> List<VerdictId>? {
  claim (result is not none) == is_crowded_out(@round, story)
  claim if result is some(ids) {
    ids.size == @round.places and lead_up_from(@round, ids, story)
  }

  // Every link has a quorum of different readers for it, and more for it than against.
  claim if result is some(ids) {
    every id in ids {
      is_decided_for(@round, @round.verdicts[id].stronger, @round.verdicts[id].weaker)
    }
  } by {
    sound_link_is_decided(@round, @round.verdicts[id])
  }

  claim if result is some(ids) { @outrank(winners(@round, ids), story) }

  var grounds = List<VerdictId>(), above = Set<StoryId>(), lower = story, climbed = 0
  loop {
    invariant @has_found(story, grounds, above) and grounds.size < @round.places
    invariant @has_followed(story, grounds, above, climbed, lower)

    for done, id in @losses[lower] {
      invariant @has_found(story, grounds, above) and grounds.size < @round.places
      invariant @has_followed(story, grounds, above, climbed, lower)
      invariant @has_winners_of(@losses[lower][..done], above)

      verdict = @round.verdicts[id]
      proof circle_is_tangle(@round, verdict)
      if @are_tangled(verdict.stronger, verdict.weaker) or above.has(verdict.stronger) { continue }
      proof extend_chain(@round, verdict, story)
      above.add(verdict.stronger)
      grounds.push(id)
      if grounds.size == @round.places {
        proof crowded_out_by(@round, Crowd { stories: winners(@round, grounds) }, story)
        return grounds
      }
    }

    if climbed == grounds.size {
      proof @too_few_above(story, winners(@round, grounds), above)
      return none
    }

    lower = @round.verdicts[grounds[climbed]].stronger
    climbed += 1
  }
}

pub fn Web.is_contender(self, story: StoryId) -> Bool {
  claim result == is_in_contention(@round, story)

  not @round.stories[story].is_withdrawn and @exclusion(story) is none
}

// The stories that may yet be on the shortlist. They are the shortlist once they fit in it.
pub fn Web.contenders(self) -> List<StoryId> {
  claim every story in result { is_in_contention(@round, story) }
  claim every i in 1..result.size { result[i - 1] < result[i] }

  // A story is left out only if enough others stand above it, by verdicts that are on no circle.
  claim keeps_the_rest(@round, result)

  // If any story is excluded, enough are left to fill the shortlist.
  claim every story in 0..@round.stories.size {
    if is_submitted(@round, story) and not result.has(story) { result.size >= @round.places }
  } by {
    if is_submitted(@round, story) and not result.has(story) { @fills_shortlist(result, story) }
  }

  var contenders = List<StoryId>()
  for story in 0..@round.stories.size {
    if @is_contender(story) { contenders.push(story) }
  }

  contenders
}

// The harm to rule out: if the readers share one taste, no story that deserves a place loses it.
pub proof fn deserving_story_stays(web: Web, merit: [Int], story: StoryId) {
  require follows_merit(web.round, merit), is_submitted(web.round, story)
  require better_stories(web.round, merit, story).size < web.round.places
  claim if web.contenders() returns kept { kept.has(story) }

  too_few_are_better(web.round, merit, story)
}

// The harm that a quorum is for: no story goes out on one reader's word.
pub proof fn one_reader_excludes_nobody(web: Web, critic: ReaderId, story: StoryId) {
  require web.round.quorum > 1, is_submitted(web.round, story)
  require every verdict in web.round.verdicts {
    verdict.weaker != story or verdict.reader == critic
  }

  claim if web.contenders() returns kept { kept.has(story) }

  one_critic_is_too_few(web.round, critic, story)
}
