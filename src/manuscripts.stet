// Reads the submissions that the editor names, and keeps a copy of each on the shelf, which is the
// stories/ folder inside the round's.
import cli
import codec
import file_details
import io
import printf
import sha256 { Sha256 }
import ./modes { lets_group, read_access, search_access }
import ./round { Name, Story, StoryId }

pub const shelf_name = "stories"

const digest_of_nothing = codec.hex(sha256.sha256(""))

pub type BadBatch = empty_file(as_typed: Text) | in_the_way(path: Text)

// It doesn't hold its contents, so that a batch needn't fit in memory.
pub data Manuscript { story: Story, source: Path }

// `id` is the one that the story will have if it's added.
pub fn examine(named: cli.File, id: StoryId) -> Manuscript {
  file = file_details.open_regular_file(named.path())
  story = Story {
    title: title_of(file),
    file: on_shelf("{id + 1}{title_and_extension(file.name).1}"),
    digest: digest_of(file),
  }

  if story.digest == digest_of_nothing { fail BadBatch.empty_file(named.text()) }
  Manuscript { story, source: named.path() }
}

// Gives each of these new stories its copy, by id. Call this inside `Office.change`, so that the
// copies are on the disk before the round names them.
pub fn shelve(folder: io.Folder, batch: Map<Int, Manuscript>) {
  folder.make_folders(shelf_name, mode: modes.shelf)
  found = find_copies(folder, batch)
  if not found.is_empty() { adopt(folder, found.keys()) }
  for _, manuscript in batch {
    if found.has(manuscript.story.file) { continue }
    folder.save_new(manuscript.story.file, manuscript.contents(), mode: modes.manuscript_copy)
  }
}

// The paths of the batch's copies that are on the shelf already. It fails if anything else there
// has one of the batch's numbers.
fn find_copies(folder: io.Folder, batch: Map<Int, Manuscript>) -> Set<Text> {
  numbered =
    folder.list_names(shelf_name).filter_map(name => (try id_of_copy(name), on_shelf(name)))

  var found = Set<Text>()
  for (id, path) in numbered.sorted() {
    manuscript = batch.get(id) else continue
    is_copy = path == manuscript.story.file
      and folder.stat(path)?.kind == :file
      and digest_of(folder.open(path)) == manuscript.story.digest
    if not is_copy { fail BadBatch.in_the_way(path) }
    found.add(path)
  }

  found
}

// Makes these files as readable and durable as a new copy. The editor may have put them there
// herself, and made the shelf too.
fn adopt(folder: io.Folder, paths: [Text]) {
  group = file_details.metadata_of(folder).group
  shelf = folder.subfolder(shelf_name)
  if not lets_group(file_details.metadata_of(shelf), group, read_access | search_access) {
    file_details.set_metadata(shelf, mode: modes.set_group_id | modes.shelf, group: group)
  }

  for path in paths {
    file = folder.open(path)
    file_details.set_metadata(file, mode: modes.manuscript_copy, group: group) catch e {
      // Only its owner can do that, but a colleague's file will serve if the readers can read it.
      is_readable = lets_group(file_details.metadata_of(file), group, read_access)
      if e.reason is not :denied or not is_readable { fail e }
    }

    file.sync()
  }

  shelf.sync()
}

// Fails if the file has changed since it was examined.
fn Manuscript.contents(self) -> List<u8> {
  file = file_details.open_regular_file(@source)
  contents = file.read_all()
  if codec.hex(sha256.sha256(contents)) != @story.digest { fail file.error(:changed) }
  contents
}

fn digest_of(file: io.File) -> Text {
  var hash = Sha256.new()
  file.read_with(chunk => hash.add(chunk))
  codec.hex(hash.digest())
}

fn title_of(file: io.File) -> Name {
  title = title_and_extension(file.name).0
  Name.of(printf.replace_control_chars(title)) else fail file.error(:invalid)
}

// A file's path inside the round's folder.
fn on_shelf(name: Str) -> Text { "{shelf_name}/{name}" }

// The story that a copy of this name would be for.
fn id_of_copy(name: Str) -> Int? { (try title_and_extension(name).0.parse_digits(10)) - 1 }

expect id_of_copy(each("5", "5.pdf")) == 4
expect id_of_copy(each("notes.txt", "5.notes.txt", "+5.txt")) is none

// The copy keeps the extension, so that it opens in the right program.
fn title_and_extension(path: Str) -> (Str, Str) {
  name = path.cut_last('/').1 else path
  (stem, some(ending)) = name.cut_last('.') else return (name, "")
  is_extension = not ending.is_empty() and ending.bytes.all(b => b.is_letter() or b.is_digit())
  if is_extension and not stem.is_blank() { (stem, name[stem.size..]) } else { (name, "") }
}

expect title_and_extension("in.box/Salt Marsh.v2.pdf") == ("Salt Marsh.v2", ".pdf")
expect title_and_extension("Mr. Fox") == ("Mr. Fox", "")
expect title_and_extension("in.box/.plan") == (".plan", "")
expect title_and_extension("And Then...") == ("And Then...", "")
