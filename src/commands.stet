// What each command does to the round, and what it then says. People count from 1 where ids count
// from 0, and their numbers are checked here.
import ./manuscripts
import ./office { Office }
import ./reports { story_label }
import ./round { Account, Name, Reader, ReaderId, Round, editor }

pub type Mistake = not_joined | not_your_name | not_the_editor

// The account comes from the kernel, and the name from `--as`.
pub data Caller { account: Account, name: Name? }

// Without a name, the caller is the first reader that their account joined as.
pub fn Caller.reader_in(self, round: Round) -> ReaderId {
  if @name is some(name) {
    round.readers.find(Reader { name, account: @account }) else fail Mistake.not_your_name
  } else {
    round.readers.find_where(reader => reader.account == @account) else fail Mistake.not_joined
  }
}

fn Caller.check_is_editor(self, round: Round) {
  if @reader_in(round) != editor { fail Mistake.not_the_editor }
}

pub fn join(edit round: Round, caller: Caller, name: Name) -> Text {
  round.join(Reader { name, account: caller.account })
  "{name} is a reader.\n"
}

pub fn add(edit round: Round, caller: Caller, office: Office, files: [Path]) -> Text {
  caller.check_is_editor(round)
  var said = "", by_digest = Map<Text, Size>()
  for id, story in round.stories { by_digest[story.digest] = id }
  for file in files {
    manuscript = manuscripts.load(file, round.stories.size)
    if by_digest.get(manuscript.story.digest) is some(id) {
      said += "{manuscript.story.title} is here already, as {story_label(round, id)}\n"
      continue
    }

    office.shelve(manuscript)
    id = round.add_story(manuscript.story)
    by_digest[manuscript.story.digest] = id
    said += "Added {story_label(round, id)}\n"
  }

  said
}
