// Who is calling. A command learns that in one of three ways: `identify` if it acts in a reader's
// name, `check_is_editor` if it's the editor's, and `known_reader_in` if anyone may run it.
import ./round { Account, Name, Reader, ReaderId, Round, editor }
import ./terms

pub type Denial = unnamed | not_joined | not_your_name | not_the_editor

// The account comes from the kernel, and the name from `--as`.
pub data Caller { account: Account, name: Name? }

// The reader that the caller is taken for. Without a name, that's the first that their account
// joined as.
pub spec fn Caller.reader_in(self, round: Round) -> ReaderId? {
  round.readers.find_where(
    reader => reader.account == @account and (@name is none or @name == reader.name)
  )
}

pub spec fn Caller.is_anonymous_in(self, round: Round) -> Bool {
  @name is none and terms.is_shared(round, @account)
}

// This is private, since it would take one who shares an account and forgets `--as` for its first
// reader.
fn Caller.look_up(self, round: Round) -> ReaderId {
  claim if succeeds { @reader_in(round) == result } else { @reader_in(round) is none }

  // Nobody acts as a reader from another account.
  claim if succeeds { round.readers.get(result)?.account == @account }

  if @name is some(name) {
    round.readers.find(Reader { name, account: @account }) else fail Denial.not_your_name
  } else {
    round.readers.find_where(reader => reader.account == @account) else fail Denial.not_joined
  }
}

// A caller who can't be mistaken for another reader, though they may be no reader at all. The two
// refusals are separate because `prefer` and `strike` check their numbers in between.
pub type Identified { caller: read Caller, round: read Round }

// Call this first, since a missing `--as` comes before any other refusal.
pub fn Caller.identify(self, round: Round) -> Identified {
  claim fails == @is_anonymous_in(round)

  if @name is none and round.readers.count(reader => reader.account == @account) > 1 {
    fail Denial.unnamed
  }

  Identified { caller: self, round }
}

pub fn Identified.reader(self) -> ReaderId { @caller.look_up(@round) }

// The editor needn't give her name, even on a shared account.
pub fn Caller.check_is_editor(self, round: Round) {
  if @look_up(round) != editor { fail Denial.not_the_editor }
}

// It's none if the caller is no reader, or could be several.
pub fn Caller.known_reader_in(self, round: Round) -> ReaderId? {
  @identify(round).reader() catch _ { return none }
}
