// The command line, and the messages and exit codes for what goes wrong.
import cli
import file_details
import io
import system
import unix { Process }
import ./callers { Caller, Denial }
import ./commands { Mistake }
import ./history
import ./manuscripts { BadBatch }
import ./office { Office, Trouble }
import ./pairing { NoPair }
import ./preferences { Web }
import ./reports
import ./round { Lease, Name, Places, Reader, Refusal, Round }
import ./terms

// Whatever a command saves is a fair change to the round that it read. `init` has no round to keep
// to, since it has found the folder free.
claim before Office.save(_, now) inside Office.change, office.start {
  Office.is_free_for returned true
    or (last office.load returned was and terms.is_fair_change(was, now))
}

claim never uses Office.is_free_for except [office.start]
claim never uses io.Folder.save except [Office.save, Office.save_as_it_is]

// The round's is the only file that's ever replaced.
claim before io.Folder.save(_, path) { path == "round.json" }

// Nothing else removes, renames or writes to a file that's there already. So no manuscript is
// destroyed, and the round can't change by another route.
claim never uses files except [
  files.read,
  io.File.sync,
  io.Folder.open_or_create,
  io.Folder.open_to_edit,
  io.Folder.lock,
  io.Folder.make_folders,
  io.Folder.save,
  io.Folder.save_new,
  io.Folder.sync,
  file_details.set_metadata,
]

// Only the editor's commands change the stories or the quorum.
claim never uses Round.add_story except [commands.add]
claim never uses Round.withdraw except [commands.withdraw]
claim never uses Round.reinstate except [commands.reinstate]
claim never uses Round.raise_quorum except [commands.quorum]

// A round with its withdrawals undone is only for working out which verdicts are hidden.
claim never uses Round.with_all_reinstated except [history.entries]

// The caller's account is the one that the kernel reports.
claim before Caller.look_up(caller, _) {
  any Process.identity returned identity { identity.real_user == caller.account }
}

// Picks a shortlist by asking readers which of two stories is stronger.
data Options {
  folder: cli.File,  // the folder that the readers share
  // who you are; declare, next, prefer, release and strike need it on a shared account
  reader: Name?,
  command: Command,
}

type Command =
  | init(Init)  // start a round, with you as its editor
  | add(files: Files)  // (editor) add submissions, each titled by its file's name
  | join(name: Name)  // become a reader
  | declare(story: Int)  // declare a connection to a story, for good
  | next(Next)  // claim a pair to compare, or show the one that you hold
  | prefer(stronger: Int, weaker: Int)  // answer the pair that you hold
  | release  // give your pair back unanswered
  | stories  // list the stories and their numbers
  | shortlist  // show who's left, and the chains behind every exclusion
  | why(story: Int)  // show the chains behind one exclusion
  | history(story: Int)  // show one story's wins and losses, and the verdicts on it
  | withdraw(story: Int)  // (editor) withdraw a story, and reconsider the exclusions
  | reinstate(story: Int)  // (editor) undo a withdrawal
  | quorum(readers: Int)  // (editor) require this many readers to agree on each pair, for good
  | circles(Circles)  // show the verdicts that contradict each other
  | strike(verdict: Int)  // take back your verdict, or (editor) anyone's on a circle for the editor

data Init {
  editor: Name,           // your name
  places: Places,         // how many stories the shortlist holds
  lease: Duration = 72h,  // how long a pair is kept for the reader who claimed it
} where lease > 0s, "--lease has to be more than 0s"

data Next {
  anyway: Bool,  // accept a pair that others' answers are likely to make needless
  wait: Bool,    // if there's no pair for you now, wait until there is
}

data Circles {
  wait: Bool,  // if there's no circle now, wait until there is
}

type Files = List<cli.File> where it.size > 0

Options is cli.Cli {
  folder as "FOLDER", reader as "--as NAME", command as "COMMAND"
}

Init is cli.Cli { editor as "--editor NAME" }

// Returns what to print. Nothing is printed until the change is durable and the lock is released.
fn run(options: Options) -> Text {
  // On a shared account, nothing is done in a reader's name unless the command gave that name.
  claim before Office.save(_, now) {
    options.command is :init(_)
      or (last office.load returned was and terms.acts_only_as_named(was, now, options.reader))
  }

  // `history` doesn't save the round.
  claim if options.command is :history(_) { io.Folder.save never called }

  folder = options.folder.path()
  caller = Caller { account: Process.identity().real_user, name: options.reader }
  match options.command {
    :init(init) => {
      editor = Reader { name: init.editor, account: caller.account }
      office.start(folder, Round(init.places, init.lease, editor))
      "Started a round with {init.places.with_noun("place", "places")} on its shortlist.\n"
    }
    :add(files) => {
      desk = office.open(folder)
      desk.change((edit round) => commands.add(edit round, caller, desk.folder, files))
    }
    :join(name) => change(folder, round => commands.join(edit round, caller, name))
    :declare(story) => change(folder, round => commands.declare(edit round, caller, story))
    :next(next) => next_pair(folder, options.folder.text(), caller, next)
    :prefer(stronger, weaker) =>
      change(folder, round => commands.prefer(edit round, caller, stronger, weaker))
    :release => change(folder, round => commands.release(edit round, caller))
    :withdraw(story) => change(folder, round => commands.withdraw(edit round, caller, story))
    :reinstate(story) => change(folder, round => commands.reinstate(edit round, caller, story))
    :quorum(size) => change(folder, round => commands.quorum(edit round, caller, size))
    :strike(verdict) => change(folder, round => commands.strike(edit round, caller, verdict))
    :circles(circles) => show_circles(folder, circles)
    :stories => reports.stories(office.look(folder))
    :shortlist => reports.shortlist(Web.of(office.look(folder)))
    :why(story) => {
      round = office.look(folder)
      reports.why(Web.of(round), commands.story_numbered(round, story))
    }
    :history(story) => commands.show_history(office.look(folder), caller, story)
  }
}

fn next_pair(folder: Path, folder_name: Str, caller: Caller, next: Next) -> Text {
  claim before Caller.look_up(asker, _) { asker.account == caller.account }
  claim before Office.save(_, now) {
    last office.load returned was and terms.acts_only_as_named(was, now, caller.name)
  }

  if not next.wait {
    return try_for_pair(folder, folder_name, caller, next.anyway)
  }

  office.wait_for(folder, () => {
    try_for_pair(folder, folder_name, caller, next.anyway) catch NoPair(reason) {
      if reason is :settled { fail reason }
      return none
    }
  })
}

fn try_for_pair(folder: Path, folder_name: Str, caller: Caller, accepts_risk: Bool) -> Text {
  // The clock is read once the lock is held, since the wait for it may be long.
  change(folder, round => commands.next(edit round, caller, Clock.now(), accepts_risk, folder_name))
}

fn show_circles(folder: Path, circles: Circles) -> Text {
  if not circles.wait { return reports.circles(Web.of(office.look(folder))) }

  office.wait_for(folder, () => {
    round = office.look(folder)
    web = Web.of(round)
    if web.circles().is_empty() { none } else { reports.circles(web) }
  })
}

fn change<E>(folder: Path, command: fn(edit Round) -> Text fails E) -> Text {
  office.open(folder).change(command)
}

fn describe_refusal(refusal: Refusal) -> Text {
  match refusal {
    :name_taken => "another reader has that name"
    :already_joined(name) => "your account has already joined, as {name}"
    :connected(story) => "you've declared a connection to story {story + 1}"
    :withdrawn(story) => "story {story + 1} has been withdrawn"
    :held_by_another => "another reader holds that pair"
    :not_held => "you don't hold that pair; `next` shows yours"
    :not_yours => "that's another reader's verdict"
    :lower_quorum => "the quorum can't be lowered"
    :too_few_readers => "there aren't that many readers"
  }
}

table describe_denial(denial: Denial) -> Str {
  :unnamed        => "several readers share your account; say who you are with --as NAME"
  :not_joined     => "you aren't a reader here yet; `join NAME` makes you one"
  :not_your_name  => "your account has no reader of that name"
  :not_the_editor => "only the editor can do that"
}

fn describe_mistake(mistake: Mistake) -> Text {
  match mistake {
    :no_such_story(number) => "there's no story {number}"
    :same_story => "name two different stories"
    :no_such_verdict(number) => "there's no verdict {number}"
    :not_on_a_circle => "that verdict isn't on a circle, so only its reader can strike it"
    :left_to_readers(story) =>
      "you've declared a connection to story {story + 1}, so that circle is left to its readers"
  }
}

fn describe_trouble(trouble: Trouble) -> Text {
  match trouble {
    :no_round => "that folder has no round; `init` starts one"
    :in_use => "a round needs a folder that's new or empty"
    :damaged(cause) => "the round's file is damaged, and has been left as it is: {cause}"
  }
}

fn describe_bad_batch(reason: BadBatch) -> Text {
  match reason {
    :empty_file(as_typed) => "{as_typed} is empty"
    :in_the_way(path) => "{path} is in the way; move it out of the round's folder"
  }
}

table describe_no_pair(reason: NoPair) -> Str {
  :settled      => "there's nothing to compare: the shortlist is settled"
  :in_progress  => "no pair for now: other readers hold the ones that are left"
  :too_risky    => "no pair for now: others' answers may well settle the ones that are left; --anyway takes one"
  :has_spoken   => "no pair for now: the ones that are left need another reader's opinion"
  :connected    => "no pair for now: the ones that are left have stories that you're connected to"
  :with_editor  => "no pair for now: the editor has a circle to break"
  :with_readers => "no pair for now: a circle is left to its readers"
}

fn complain(exit_code: u8, message: Str) -> u8 {
  io.report(exit_code, "twostories: {system.unquoted_line(message)}")
}

fn main() -> u8 {
  options = cli.read<Options>("twostories") catch e { return cli.report(e) }
  io.with_stdout(print => print(system.raw_name_bytes(run(options)))) catch failure {
    return match failure {
      Refusal(refusal) => complain(1, describe_refusal(refusal))
      Denial(denial) => complain(1, describe_denial(denial))
      Mistake(mistake) => complain(1, describe_mistake(mistake))
      Trouble(trouble) => complain(2, describe_trouble(trouble))
      BadBatch(reason) => complain(2, describe_bad_batch(reason))
      NoPair(reason) => complain(3, describe_no_pair(reason))
      io.Error(error) => complain(2, error.unquoted())
    }
  }

  0
}
