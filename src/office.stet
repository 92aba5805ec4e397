// The shared folder. Commands that change the round take turns by an flock on the folder, which the
// kernel releases if one dies. Each replaces the round's file whole, so reading needs no lock.
import file_details
import file_trees
import file_watch
import io
import json
import tasks
import unix { ProcessControl }
import ./manuscripts
import ./modes
import ./round { Round }

const round_file = "round.json"

// A timer doesn't follow the date when that's reset or the machine sleeps, so waiters look again.
const longest_wait = 10m

pub type Trouble = no_round | in_use | damaged(json.Error)

// An io.Folder follows no links, so one reader can't plant one to redirect another's writes.
pub type Office { pub readonly folder: io.Folder }

// Starts a round in a folder that's new or empty, and opens it to the folder's group alone.
pub fn start(path: Path, round: Round) {
  share_new_files()
  office = Office { folder: io.Folder.open_or_create(path) }
  _lock = office.folder.lock()
  if not office.is_free_for(round) { fail Trouble.in_use }

  file_details.set_metadata(office.folder, mode: modes.round_folder)
  office.save(round)
}

// A start that was interrupted may have left its own files.
fn Office.is_free_for(self, round: Round) -> Bool {
  names = @folder.list_names().filter(name => not file_trees.is_unfinished(name))
  names.is_empty() or (names == [round_file] and load(@folder) == round)
}

pub fn open(path: Path) -> Office {
  share_new_files()
  Office { folder: io.Folder.open_to_edit(path) }
}

// Whatever the caller's own umask, the group can use what's made, and nobody else can.
fn share_new_files() { _ = ProcessControl.umask(modes.umask) }

pub fn look(path: Path) -> Round { load(io.Folder.open_to_read(path)) }

// Every change goes through here. If `apply` fails, the round stays as it was.
pub fn Office.change<R: Owned, E>(self, apply: fn(edit Round) -> R fails E) -> R {
  // It takes the lock before it reads the round, and only returns once that's durably saved.
  claim before load(_) { io.Folder.lock(shared: false) returned _ }
  claim if succeeds { io.Folder.save(path: round_file, durable: true) returned _ }

  _lock = @folder.lock()
  before = load(@folder)
  var round = copy before
  outcome = apply(edit round)
  if round == before { @save_as_it_is() } else { @save(round) }
  outcome
}

// Calls `attempt` until it returns something. In between, it holds no lock, and sleeps until
// inotify reports a change or a hold lapses. An attempt that returns none mustn't save, or it wakes
// itself.
pub fn wait_for<E>(path: Path, attempt: fn() -> Text? fails E) -> Text {
  // The watch starts first, so that it can't miss a change that follows an attempt.
  var watch = file_watch.watch_tree(path, [manuscripts.shelf_name])
  loop {
    began = Clock.now()
    if attempt() is some(found) { return found }

    var wake_at = began + longest_wait
    for hold in look(path).holds {
      if hold.is_live(began) { wake_at = min(wake_at, hold.until) }
    }

    _ = tasks.within(wake_at - began, () => watch.next())
  }
}

fn load(folder: io.Folder) -> Round {
  saved = folder.read(round_file) catch io.Error { reason: :missing, .. } { fail Trouble.no_round }
  json.decode_saved<Round>(saved) catch e { fail Trouble.damaged(e) }
}

fn Office.save(self, round: Round) {
  claim if succeeds { io.Folder.save(path: round_file, durable: true) returned _ }

  @folder.save(round_file, json.encode(round))
}

// An unchanged round keeps its bytes. It's still saved, since the command may be repeating one that
// was cut short before its save was durable.
fn Office.save_as_it_is(self) {
  claim before io.Folder.save(_, _, saved) {
    last io.Folder.read(path: round_file) returned found and saved == found
  }

  @folder.save(round_file, @folder.read(round_file))
}
