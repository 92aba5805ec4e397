// The shared folder. Commands that change the round take turns by an flock on the folder, which the
// kernel releases if one dies. Each replaces the round's file whole, so reading needs no lock.
import file_details
import file_trees
import file_watch
import io
import json
import tasks
import unix { Metadata, ProcessControl }
import ./manuscripts { Manuscript }
import ./round { Round }

const round_file = "round.json"

// The readers may read the copies, and only the editor may change them.
const shelf_mode = 0o750
const copy_mode = 0o640

// With this bit, a folder's new files belong to its group and not their maker's.
const set_group_id = 0o2000

// A timer doesn't follow the date when that's reset or the machine sleeps, so waiters look again.
const longest_wait = 10m

pub type Trouble = no_round | in_use | damaged(json.Error) | in_the_way(path: Text)

// An io.Folder follows no links, so one reader can't plant one to redirect another's writes.
pub type Office { folder: io.Folder }

// Starts a round in a folder that's new or empty, and opens it to the folder's group alone.
pub fn start(path: Path, round: Round) {
  share_new_files()
  office = Office { folder: io.Folder.open_or_create(path) }
  _lock = office.folder.lock()
  if not office.is_free_for(round) { fail Trouble.in_use }

  file_details.set_metadata(office.folder, mode: set_group_id | 0o770)
  office.save(round)
}

// A start that was interrupted may have left its own files.
fn Office.is_free_for(self, round: Round) -> Bool {
  names = @folder.list_names().filter(name => not file_trees.is_unfinished(name))
  names.is_empty() or (names == [round_file] and load(@folder) == round)
}

pub fn open(path: Path) -> Office {
  share_new_files()
  Office { folder: io.Folder.open_to_edit(path) }
}

// Whatever the caller's own umask, the group can use what's made, and nobody else can.
fn share_new_files() { _ = ProcessControl.umask(0o007) }

pub fn look(path: Path) -> Round { load(io.Folder.open_to_read(path)) }

// Every change goes through here. If `apply` fails, the round stays as it was.
pub fn Office.change<R: Owned, E>(self, apply: fn(edit Round) -> R fails E) -> R {
  // It takes the lock before it reads the round, and only returns once that's durably saved.
  claim before load(_) { io.Folder.lock(shared: false) returned _ }
  claim if succeeds { Office.save returned _ }

  _lock = @folder.lock()
  before = load(@folder)
  var round = copy before
  outcome = apply(edit round)
  @save(round, is_unchanged: round == before)
  outcome
}

// Gives each of these new stories its copy, by id. Call this inside `change`, so that the copies
// are on the disk before the round names them.
pub fn Office.shelve(self, batch: Map<Int, Manuscript>) {
  @folder.make_folders(manuscripts.folder, mode: shelf_mode)
  found = @find_copies(batch)
  if not found.is_empty() { @adopt(found.keys()) }
  for _, manuscript in batch {
    if found.has(manuscript.story.file) { continue }
    @folder.save_new(manuscript.story.file, manuscript.contents(), mode: copy_mode)
  }
}

// The paths of the batch's copies that are on the shelf already. It fails if anything else there
// has one of the batch's numbers.
fn Office.find_copies(self, batch: Map<Int, Manuscript>) -> Set<Text> {
  numbered = @folder.list_names(manuscripts.folder)
    .filter_map(name => (try manuscripts.id_of_copy(name), "{manuscripts.folder}/{name}"))

  var found = Set<Text>()
  for (id, path) in numbered.sorted() {
    manuscript = batch.get(id) else continue
    is_copy = path == manuscript.story.file
      and @folder.stat(path)?.kind == :file
      and manuscripts.digest_of(@folder.open(path)) == manuscript.story.digest
    if not is_copy { fail Trouble.in_the_way(path) }
    found.add(path)
  }

  found
}

// Makes these files as readable and durable as a new copy. The editor may have put them there
// herself, and made the shelf too.
fn Office.adopt(self, paths: [Text]) {
  group = file_details.metadata_of(@folder).group
  shelf = @folder.subfolder(manuscripts.folder)
  if not lets_group(file_details.metadata_of(shelf), group, read_access | search_access) {
    file_details.set_metadata(shelf, mode: set_group_id | shelf_mode, group: group)
  }

  for path in paths {
    file = @folder.open(path)
    file_details.set_metadata(file, mode: copy_mode, group: group) catch e {
      // Only its owner can do that, but a colleague's file will serve if the readers can read it.
      is_readable = lets_group(file_details.metadata_of(file), group, read_access)
      if e.reason is not :denied or not is_readable { fail e }
    }

    file.sync()
  }

  shelf.sync()
}

const read_access = 0o4
const search_access = 0o1

fn lets_group(file: Metadata, group: Int, access: Int) -> Bool {
  granted = if file.group == group { file.mode >> 3 } else { file.mode }
  granted & access == access
}

// Calls `attempt` until it returns something. In between, it holds no lock, and sleeps until
// inotify reports a change or a hold lapses. An attempt that returns none mustn't save, or it wakes
// itself.
pub fn wait_for<E>(path: Path, attempt: fn() -> Text? fails E) -> Text {
  // The watch starts first, so that it can't miss a change that follows an attempt.
  var watch = file_watch.watch_tree(path, [manuscripts.folder])
  loop {
    began = Clock.now()
    if attempt() is some(found) { return found }

    var wake_at = began + longest_wait
    for hold in look(path).holds {
      if hold.is_live(began) { wake_at = min(wake_at, hold.until) }
    }

    _ = tasks.within(wake_at - began, () => watch.next())
  }
}

fn load(folder: io.Folder) -> Round {
  saved = folder.read(round_file) catch io.Error { reason: :missing, .. } { fail Trouble.no_round }
  json.decode_saved<Round>(saved) catch e { fail Trouble.damaged(e) }
}

// An unchanged round keeps its bytes. It's still saved, since the command may be repeating one that
// was cut short before its save was durable.
fn Office.save(self, round: Round, is_unchanged: Bool = false) {
  claim if succeeds { io.Folder.save(path: round_file, durable: true) returned _ }

  contents = if is_unchanged { @folder.read(round_file) } else { json.encode(round).into_bytes() }
  @folder.save(round_file, contents)
}
