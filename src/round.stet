// One round of reading: its stories, its readers and their verdicts. This is all that's saved.
// Exclusions are never stored, so none can outlive the verdicts that it rests on.
import json { Json }
import time
import unicode
import ./terms

// Ids are positions in a Round's lists, which only grow.
pub type StoryId = Size
pub type ReaderId = Size
pub type VerdictId = Size

pub type Places = Int where it >= 1, "has to be 1 or more"
pub type Quorum = Int where it >= 1
pub type Lease = time.Seconds where it > 0s

// Names and titles are printed on other people's terminals.
pub type Name = Text where is_name(it), "can't be blank or have control characters"

fn is_name(text: Str) -> Bool {
  not text.is_blank() and not text.chars.any(c => c.is_unsafe_to_print())
}

pub data Story {
  title: Name,
  file: Name,    // where its manuscript is, inside the shared folder
  digest: Text,  // of the manuscript, to recognize one that's added again
  is_withdrawn: Bool = false,
}

// A Unix user ID.
pub type Account = Int

pub data Reader { name: Name, account: Account }

// The reader who starts a round is its editor.
pub const editor: ReaderId = 0

pub data Connection { reader: ReaderId, story: StoryId }

pub data Pair { first: StoryId, second: StoryId } where first < second

pub fn pair_of(a: StoryId, b: StoryId) -> Pair {
  require a != b
  claim (result.first, result.second) == if a < b { (a, b) } else { (b, a) }

  Pair { first: min(a, b), second: max(a, b) }
}

pub fn Pair.has(self, story: StoryId) -> Bool {
  claim result == [@first, @second].has(story)

  @first == story or @second == story
}

// Keeps a pair for one reader. Once it lapses others may have the pair, but a late answer is taken.
pub data Hold { reader: ReaderId, pair: Pair, until: Moment }

// What `until` becomes once another reader is dealt the pair. Otherwise setting the clock back
// would give the pair two holders.
pub const long_ago = Moment.epoch()

pub fn Hold.is_live(self, now: Moment) -> Bool { now < @until }

pub data Verdict {
  reader: ReaderId,
  stronger: StoryId,
  weaker: StoryId,
  struck_by: ReaderId? = none,  // A verdict that's struck stays on the record.
} where stronger != weaker

pub fn Verdict.pair(self) -> Pair { pair_of(@stronger, @weaker) }

pub type Refusal =
  | name_taken
  | already_joined(name: Text)
  | connected(StoryId)
  | withdrawn(StoryId)
  | held_by_another
  | not_held
  | not_yours
  | lower_quorum
  | too_few_readers

pub type Round {
  pub readonly places: Places,
  pub readonly lease: Lease,        // how long a hold lasts
  pub readonly quorum: Quorum = 1,  // how many readers have to agree on a pair
  pub readonly stories: List<Story> = [],
  pub readonly readers: List<Reader>,
  pub readonly connections: List<Connection> = [],
  pub readonly holds: List<Hold> = [],
  pub readonly verdicts: List<Verdict> = [],
}
  // Every id stands for something. These claims are also tested when a saved round is read.
  claim @readers.size > 0
  claim every tie in @connections { tie.reader < @readers.size and tie.story < @stories.size }
  claim every hold in @holds {
    hold.reader < @readers.size and hold.pair.second < @stories.size
  }
  claim every verdict in @verdicts {
    verdict.reader < @readers.size and max(verdict.stronger, verdict.weaker) < @stories.size
  }
  claim every verdict in @verdicts {
    if verdict.struck_by is some(striker) { striker < @readers.size }
  }
  // Nobody holds a story that they've declared a connection to.
  // allow(slow-guard): there's at most one hold for each reader.
  claim every hold in @holds {
    every tie in @connections { not (tie.reader == hold.reader and hold.pair.has(tie.story)) }
  }
  // Nobody holds a story that has been withdrawn.
  claim every hold in @holds {
    not @stories[hold.pair.first].is_withdrawn and not @stories[hold.pair.second].is_withdrawn
  }
  claim every method { terms.judges_only_submissions(old self, self) }
  claim every method { terms.loses_nothing(old self, self) }
  claim every method { terms.is_judged_impartially(old self, self) }

pub Round is Json { is_saved = true }

pub fn Round.new(places: Places, lease: Lease, take first_reader: Reader) -> Round {
  Round { places, lease, readers: [first_reader] }
}

pub fn Round.add_story(edit self, take story: Story) -> StoryId {
  @stories.push(story)
  @stories.size - 1
}

pub fn Round.withdraw(edit self, story: StoryId) {
  require story < @stories.size
  claim @stories[story].is_withdrawn

  @holds.retain(hold => not hold.pair.has(story))
  @stories[story].is_withdrawn = true
}

pub fn Round.reinstate(edit self, story: StoryId) {
  require story < @stories.size
  claim not @stories[story].is_withdrawn

  @stories[story].is_withdrawn = false
}

// The round as it would be if every withdrawn story were reinstated.
pub fn Round.with_all_reinstated(self) -> Round {
  claim terms.are_alike_but_for_withdrawals(self, result)
  claim every story in result.stories { not story.is_withdrawn }

  Round { ..self, stories: @stories.map(story => Story { ..story, is_withdrawn: false }) }
}

pub fn Round.raise_quorum(edit self, quorum: Int) {
  claim succeeds == (old @quorum <= quorum <= @readers.size)
  claim @quorum == if succeeds { quorum } else { old @quorum }

  @check_quorum(quorum)
  @quorum = quorum
}

pub fn Round.check_quorum(self, quorum: Int) {
  if quorum < @quorum { fail Refusal.lower_quorum }
  if quorum > @readers.size { fail Refusal.too_few_readers }
}

// An account gets one name, or a reader could shed their connections by joining again. Only the
// editor's may have more, to enter the answers of readers who have no account.
pub fn Round.join(edit self, take reader: Reader) {
  if @readers.has(reader) { return }
  if @readers.find_where(other => other.account == reader.account) is some(id) and id != editor {
    fail Refusal.already_joined(@readers[id].name)
  }

  key = unicode.name_key(reader.name)
  if @readers.any(other => unicode.name_key(other.name) == key) { fail Refusal.name_taken }
  @readers.push(reader)
}

pub fn Round.is_connected(self, reader: ReaderId, story: StoryId) -> Bool {
  claim result == any tie in @connections { tie.reader == reader and tie.story == story }

  @connections.has(Connection { reader, story })
}

pub fn Round.declare(edit self, reader: ReaderId, story: StoryId) {
  require reader < @readers.size, story < @stories.size
  claim @connections.has(Connection { reader, story })

  @holds.retain(hold => not (hold.reader == reader and hold.pair.has(story)))
  @connections.push_unique(Connection { reader, story })
}

pub fn Round.hold_of(self, reader: ReaderId) -> Hold? {
  claim if result is some(hold) { @holds.has(hold) and hold.reader == reader }
  claim (result is none) == every hold in @holds { hold.reader != reader }

  @holds.first_where(hold => hold.reader == reader)
}

// Takes the place of any hold that the reader had.
pub fn Round.hold(edit self, wanted: Hold, now: Moment) {
  require wanted.reader < @readers.size, wanted.pair.second < @stories.size
  claim if succeeds { @holds.has(wanted) }

  // Nobody else has a live hold on the same pair.
  claim if succeeds {
    every hold in @holds {
      if hold.pair == wanted.pair and now < hold.until { hold == wanted }
    }
  }

  // No other pair is dealt, and no earlier hold on this one can come back to life.
  claim if succeeds {
    every hold in @holds {
      if hold.pair == wanted.pair {
        hold == wanted or hold.until <= long_ago
      } else {
        (old @holds).has(hold)
      }
    }
  }

  // Nobody else loses a live hold.
  claim every hold in old @holds {
    if hold.reader != wanted.reader and now < hold.until { @holds.has(hold) }
  }

  @check_may_judge(wanted.reader, wanted.pair.first)
  @check_may_judge(wanted.reader, wanted.pair.second)
  is_taken = @holds.any(hold => {
    hold.reader != wanted.reader and hold.pair == wanted.pair and hold.is_live(now)
  })

  if is_taken { fail Refusal.held_by_another }

  @release(wanted.reader)
  for edit lapsed in @holds {
    if lapsed.pair == wanted.pair { lapsed.until = min(lapsed.until, long_ago) }
  }

  @holds.push(wanted)
}

pub fn Round.check_may_judge(self, reader: ReaderId, story: StoryId) {
  if @is_connected(reader, story) { fail Refusal.connected(story) }
  if @stories[story].is_withdrawn { fail Refusal.withdrawn(story) }
}

pub fn Round.release(edit self, reader: ReaderId) { @holds.retain(hold => hold.reader != reader) }

// Answers the pair that the verdict's reader holds. Repeating a verdict that's already recorded, as
// after a crash, changes nothing.
pub fn Round.answer(edit self, verdict: Verdict) -> VerdictId {
  require max(verdict.stronger, verdict.weaker) < @stories.size, verdict.struck_by is none
  claim if succeeds { @verdicts.get(result) == verdict }

  // A reader who holds a pair can always answer it, and nobody else adds a verdict.
  claim if (old self).hold_of(verdict.reader)?.pair == pair_of(verdict.stronger, verdict.weaker) {
    succeeds and @verdicts == old @verdicts + [verdict]
  } else {
    @verdicts == old @verdicts
  }

  @check_may_judge(verdict.reader, verdict.stronger)
  @check_may_judge(verdict.reader, verdict.weaker)
  if @hold_of(verdict.reader)?.pair != verdict.pair() {
    return @verdicts.find(verdict) else fail Refusal.not_held
  }

  @release(verdict.reader)
  @verdicts.push(verdict)
  @verdicts.size - 1
}

// A reader may strike their own verdict, and the editor anyone's. Striking one is a judgment too.
// It's for the caller to see that another's is on a circle, in a tangle that the editor has no
// connection to, and main's rule holds it to that.
pub fn Round.strike(edit self, id: VerdictId, reader: ReaderId) {
  require id < @verdicts.size

  verdict = @verdicts[id]
  if reader != verdict.reader and reader != editor { fail Refusal.not_yours }
  @check_may_judge(reader, verdict.stronger)
  @check_may_judge(reader, verdict.weaker)
  if verdict.struck_by is none { @verdicts[id].struck_by = reader }
}

// Whether a verdict has a say in how its pair is decided.
pub fn Round.is_opinion(self, verdict: Verdict) -> Bool {
  claim result == terms.is_opinion(self, verdict)

  verdict.struck_by is none and [verdict.stronger, verdict.weaker].all(story => {
    not @stories[story].is_withdrawn and not @is_connected(verdict.reader, story)
  })
}
