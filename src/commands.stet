// What each command does to the round, and what it then says. People count from 1 where ids count
// from 0, and their numbers are checked here.
import cli
import io
import ./callers { Caller }
import ./history
import ./manuscripts { Manuscript }
import ./pairing
import ./preferences { Web }
import ./reports { story_label, verdict_label }
import ./round {
  Connection, Hold, Name, Pair, Reader, ReaderId, Round, StoryId, Verdict, VerdictId, editor,
}
import ./terms

pub type Mistake =
  | no_such_story(Int)
  | same_story
  | no_such_verdict(Int)
  | not_on_a_circle
  | left_to_readers(StoryId)

pub fn story_numbered(round: Round, number: Int) -> StoryId {
  if not 1 <= number <= round.stories.size { fail Mistake.no_such_story(number) }
  number - 1
}

// Makes a change, and says what that did to the exclusions and circles. The change can consult the
// web as it was before.
fn reconsider<E>(edit round: Round, change: fn(edit Round, Web) fails E) -> Text {
  before = copy round
  web = Web.of(before)
  change(edit round, web)
  reports.consequences(web, Web.of(round))
}

pub fn join(edit round: Round, caller: Caller, name: Name) -> Text {
  // The only reader who's added is the one that was asked for, on the caller's own account.
  claim if succeeds {
    joined = Reader { name, account: caller.account }
    round.readers.has(joined)
      and every reader in round.readers { reader == joined or (old round).readers.has(reader) }
  }

  round.join(Reader { name, account: caller.account })
  "{name} is a reader.\n"
}

pub fn add(edit round: Round, caller: Caller, folder: io.Folder, files: [cli.File]) -> Text {
  claim if succeeds { caller.reader_in(old round) == editor }

  caller.check_is_editor(round)

  // The whole batch is numbered before any of it is copied, since that may show a reason to refuse.
  var said = "", by_digest = Map<Text, Size>(), batch = Map<Int, Manuscript>()
  for id, story in round.stories { by_digest[story.digest] = id }
  for file in files {
    manuscript = manuscripts.examine(file, round.stories.size)
    if by_digest.get(manuscript.story.digest) is some(id) {
      said += "{manuscript.story.title} is here already, as {reports.listing(round, id)}\n"
      continue
    }

    id = round.add_story(manuscript.story)
    by_digest[manuscript.story.digest] = id
    batch[id] = manuscript
    said += "Added {story_label(round, id)}\n"
  }

  manuscripts.shelve(folder, batch)
  said
}

// Shows the reader's pair, after dealing one if they have none.
pub fn next(
  edit round: Round,
  caller: Caller,
  now: Moment,
  accepts_risk: Bool,
  folder: Str,
) -> Text {
  // The caller ends with a pair, and nobody else gains or loses a live hold.
  claim if succeeds {
    caller.reader_in(old round) is some(reader)
      and any hold in round.holds { hold.reader == reader }
      and terms.leaves_others_their_pairs(old round, round, reader, now)
  }

  reader = caller.identify(round).reader()
  if round.hold_of(reader) is some(hold) and hold.is_live(now) {
    return reports.assignment(round, hold, folder) + reports.staleness(Web.of(round), hold.pair)
  }

  pair = pairing.choose(Web.of(round), reader, now, accepts_risk)
  assign(edit round, reader, pair, now, folder)
}

fn assign(edit round: Round, reader: ReaderId, pair: Pair, now: Moment, folder: Str) -> Text {
  hold = Hold { reader, pair, until: now + round.lease }
  round.hold(hold, now)
  reports.assignment(round, hold, folder)
}

// The reader names both stories, so that an answer can't land on a pair that they didn't read.
pub fn prefer(edit round: Round, caller: Caller, stronger: Int, weaker: Int) -> Text {
  // A reader can always answer the pair that they hold.
  claim if caller.reader_in(old round) is some(reader)
      and not caller.is_anonymous_in(old round)
      and (old round).hold_of(reader) is some(hold)
      and min(stronger, weaker) == hold.pair.first + 1
      and max(stronger, weaker) == hold.pair.second + 1 {
    succeeds
  }

  // What's recorded is what the caller said.
  claim if succeeds {
    any verdict in round.verdicts {
      verdict.reader == caller.reader_in(old round)
        and verdict.stronger == stronger - 1
        and verdict.weaker == weaker - 1
        and verdict.struck_by is none
    }
  }

  identified = caller.identify(round)
  if stronger == weaker { fail Mistake.same_story }
  id = round.answer(Verdict {
    reader: identified.reader(),
    stronger: story_numbered(round, stronger),
    weaker: story_numbered(round, weaker),
  })

  web = Web.of(round)
  var said = "Recorded {verdict_label(round, id)}\n"
  said += reports.decision(web.tally, round.verdicts[id].pair())
  if web.is_on_a_circle(id) { said += reports.new_circles(web, [id]) }
  said
}

pub fn release(edit round: Round, caller: Caller) -> Text {
  claim if succeeds {
    caller.reader_in(old round) is some(reader)
      and round.holds == (old round).holds.filter(hold => hold.reader != reader)
  }

  round.release(caller.identify(round).reader())
  "You hold no pair now.\n"
}

pub fn declare(edit round: Round, caller: Caller, number: Int) -> Text {
  // Any reader can declare a connection to any story, and that's the only one that's added.
  claim if caller.reader_in(old round) is some(reader)
      and not caller.is_anonymous_in(old round)
      and 1 <= number <= (old round).stories.size {
    declared = Connection { reader, story: number - 1 }
    succeeds
      and round.connections.has(declared)
      and every tie in round.connections { tie == declared or (old round).connections.has(tie) }
  }

  reader = caller.identify(round).reader()
  story = story_numbered(round, number)
  consequences = reconsider(edit round, (edit changed, _) => changed.declare(reader, story))
  "{round.readers[reader].name} is connected to {story_label(round, story)}, and has no say on it.\n"
    + consequences
}

pub fn withdraw(edit round: Round, caller: Caller, number: Int) -> Text {
  claim if succeeds {
    caller.reader_in(old round) == editor and round.stories[number - 1].is_withdrawn
  }

  claim terms.changes_no_other_story(old round, round, number - 1)

  // What was hidden stays so.
  claim every verdict in round.verdicts {
    if terms.is_hidden(old round, verdict) { terms.is_hidden(round, verdict) }
  }

  caller.check_is_editor(round)
  story = story_numbered(round, number)
  consequences = reconsider(edit round, (edit changed, _) => changed.withdraw(story))
  "{story_label(round, story)} is withdrawn.\n" + consequences
}

pub fn reinstate(edit round: Round, caller: Caller, number: Int) -> Text {
  claim if succeeds {
    caller.reader_in(old round) == editor and not round.stories[number - 1].is_withdrawn
  }

  claim terms.changes_no_other_story(old round, round, number - 1)

  caller.check_is_editor(round)
  story = story_numbered(round, number)
  consequences = reconsider(edit round, (edit changed, _) => changed.reinstate(story))
  "{story_label(round, story)} is reinstated.\n" + consequences
}

pub fn quorum(edit round: Round, caller: Caller, size: Int) -> Text {
  claim if succeeds {
    caller.reader_in(old round) == editor and round.quorum == size
  }

  // The editor can always ask for as many readers as there are.
  claim if caller.reader_in(old round) is some(reader)
      and reader == editor
      and (old round).quorum <= size <= (old round).readers.size {
    succeeds
  }

  caller.check_is_editor(round)
  round.check_quorum(size)  // A refusal needn't wait for a web to be built.
  consequences = reconsider(edit round, (edit changed, _) => changed.raise_quorum(size))
  "The quorum is {size}.\n" + consequences
}

// The editor overrules a reader only to break a circle, in a tangle that they have no connection
// to.
pub fn strike(edit round: Round, caller: Caller, number: Int) -> Text {
  claim terms.overrules_only_on_circles(old round, round)
  claim terms.overrules_impartially(old round, round)

  // The verdict is struck, and in the caller's own name if it wasn't before.
  claim if succeeds {
    caller.reader_in(old round) is some(reader)
      and round.verdicts[number - 1].struck_by
        == ((old round).verdicts[number - 1].struck_by else reader)
  }

  // An editor who has no connection to its tangle can always strike a verdict that's on a circle.
  claim if caller.reader_in(old round) is some(reader)
      and not caller.is_anonymous_in(old round)
      and reader == editor
      and (old round).verdicts.get(number - 1) is some(verdict)
      and terms.is_on_a_circle(old round, verdict)
      and terms.is_clear_of_tangle(old round, editor, verdict.stronger) {
    succeeds
  }

  identified = caller.identify(round)
  if not 1 <= number <= round.verdicts.size { fail Mistake.no_such_verdict(number) }
  (id, reader) = (number - 1, identified.reader())
  verdict = round.verdicts[id]
  overrules = reader == editor and verdict.reader != editor and verdict.struck_by is none
  consequences = reconsider(edit round, (edit changed, web) => {
    if overrules { check_may_overrule(web, id) }
    changed.strike(id, reader)
  })

  "Struck {verdict_label(round, id)}\n" + consequences
}

fn check_may_overrule(web: Web, id: VerdictId) {
  if not web.is_on_a_circle(id) { fail Mistake.not_on_a_circle }

  // A connection to one of the verdict's own stories is the reason to give first.
  verdict = web.round.verdicts[id]
  web.round.check_may_judge(editor, verdict.stronger)
  web.round.check_may_judge(editor, verdict.weaker)
  if web.editors_connection(verdict.stronger) is some(story) { fail Mistake.left_to_readers(story) }
}

pub fn show_history(round: Round, caller: Caller, number: Int) -> Text {
  // Anyone may see any story's history.
  claim succeeds == (1 <= number <= round.stories.size)

  // Whatever has been withdrawn, an opinion on an undecided pair goes only to its reader's account,
  // and if that's shared, only to a caller who gave her name.
  claim before reports.history(_, _, listed) {
    every entry in listed {
      verdict = round.verdicts[entry.id]
      if terms.is_hidden(round, verdict) {
        reader = round.readers[verdict.reader]
        reader.account == caller.account
          and (caller.name == reader.name or not terms.is_shared(round, caller.account))
      }
    }
  }

  story = story_numbered(round, number)
  entries = history.entries(round, story, caller.known_reader_in(round))
  reports.history(round, story, entries)
}
