// What the pairs that are being read now may settle. It imagines 64 futures, in each of which every
// one of them has been answered, and follows them all at once, as the bits of a word.
import splitmix
import ./preferences { Web }
import ./round { Pair, StoryId }

// One bit for each future.
type Futures = u64

pub const future_count = 64
const every_future: Futures = 0xffff_ffff_ffff_ffff

// Six pairs can turn out in just 64 ways, and these give each way one future.
const exact_outcomes: [Futures; 6] = [
  0xaaaa_aaaa_aaaa_aaaa,
  0xcccc_cccc_cccc_cccc,
  0xf0f0_f0f0_f0f0_f0f0,
  0xff00_ff00_ff00_ff00,
  0xffff_0000_ffff_0000,
  0xffff_ffff_0000_0000,
]

// The futures in which a pending pair's first story wins. That's always exactly half of them. Past
// the sixth pair it's a sample, which is the same on every run.
fn first_wins(position: Size) -> Futures {
  if position < exact_outcomes.size { return exact_outcomes[position] }

  half = splitmix.mix(u64(position)) >> 32
  half | (~half <<% 32)
}

data Loss { to: StoryId, when: Futures }

pub type Forecast { web: read Web, possible_losses: List<List<Loss>> }

pub fn Forecast.of(web: Web, pending: [Pair]) -> Forecast {
  var possible_losses = List.filled(web.losses.size, List<Loss>())
  for position, pair in pending {
    when = first_wins(position)
    possible_losses[pair.second].push(Loss { to: pair.first, when })
    possible_losses[pair.first].push(Loss { to: pair.second, when: ~when })
  }

  Forecast { web, possible_losses }
}

// When this story would be excluded, and when each other would stand above it. A future isn't
// followed further once it excludes the story, or thousands of pending pairs would fill `above`.
pub type Outlook { story: StoryId, above: Map<StoryId, Futures>, excluded: Futures }

pub fn Forecast.outlook(self, story: StoryId) -> Outlook {
  var above = Map<StoryId, Futures>(), to_follow = Deque<Loss>()
  var counts = [0; future_count], excluded: Futures = 0
  for loss in @losses_of(story) { to_follow.push_back(loss) }
  while to_follow.pop_front() is some(loss) {
    new_futures = loss.when & ~excluded & ~(above.get(loss.to) else 0)
    if new_futures == 0 or loss.to == story { continue }
    above.get_or_insert(loss.to, 0) |= new_futures
    for future in 0..future_count {
      bit = u64(1) << future
      if (new_futures & bit) == 0 { continue }
      counts[future] += 1
      if counts[future] == @web.round.places { excluded |= bit }
    }

    for next in @losses_of(loss.to) {
      to_follow.push_back(Loss { to: next.to, when: next.when & new_futures })
    }
  }

  Outlook { story, above, excluded }
}

fn Forecast.losses_of(self, story: StoryId) -> List<Loss> {
  var losses = copy @possible_losses[story]
  for id in @web.losses[story] {
    verdict = @web.round.verdicts[id]
    if not @web.are_tangled(verdict.stronger, verdict.weaker) {
      losses.push(Loss { to: verdict.stronger, when: every_future })
    }
  }

  losses
}

// In how many futures it would be needless to compare two stories, because a chain would join them
// or one would be excluded.
pub fn needless_futures(a: Outlook, b: Outlook) -> Int {
  joined = (a.above.get(b.story) else 0) | (b.above.get(a.story) else 0)
  (joined | a.excluded | b.excluded).count_ones()
}
