// Reads a submission that the editor names.
import cli
import codec
import file_details
import io
import printf
import sha256 { Sha256 }
import ./round { Name, Story, StoryId }

// Where the shared folder keeps its copies.
pub const folder = "stories"

const digest_of_nothing = codec.hex(sha256.sha256(""))

pub data EmptyFile { as_typed: Text }

// It doesn't hold its contents, so that a batch needn't fit in memory.
pub data Manuscript { story: Story, source: Path }

// `id` is the one that the story will have if it's added.
pub fn examine(named: cli.File, id: StoryId) -> Manuscript {
  file = file_details.open_regular_file(named.path())
  story = Story {
    title: title_of(file),
    file: "{folder}/{id + 1}{title_and_extension(file.name).1}",
    digest: digest_of(file),
  }

  if story.digest == digest_of_nothing { fail EmptyFile { as_typed: named.text() } }
  Manuscript { story, source: named.path() }
}

// Fails if the file has changed since it was examined.
pub fn Manuscript.contents(self) -> List<u8> {
  file = file_details.open_regular_file(@source)
  contents = file.read_all()
  if codec.hex(sha256.sha256(contents)) != @story.digest { fail file.error(:changed) }
  contents
}

pub fn digest_of(file: io.File) -> Text {
  var hash = Sha256.new()
  file.read_with(chunk => hash.add(chunk))
  codec.hex(hash.digest())
}

fn title_of(file: io.File) -> Name {
  title = title_and_extension(file.name).0
  Name.of(printf.replace_control_chars(title)) else fail file.error(:invalid)
}

// The story that a copy of this name would be for.
pub fn id_of_copy(name: Str) -> Int? { (try title_and_extension(name).0.parse_digits(10)) - 1 }

expect id_of_copy(each("5", "5.pdf")) == 4
expect id_of_copy(each("notes.txt", "5.notes.txt", "+5.txt")) is none

// The copy keeps the extension, so that it opens in the right program.
fn title_and_extension(path: Str) -> (Str, Str) {
  name = path.cut_last('/').1 else path
  (stem, some(ending)) = name.cut_last('.') else return (name, "")
  is_extension = not ending.is_empty() and ending.bytes.all(b => b.is_letter() or b.is_digit())
  if is_extension and not stem.is_blank() { (stem, name[stem.size..]) } else { (name, "") }
}

expect title_and_extension("in.box/Salt Marsh.v2.pdf") == ("Salt Marsh.v2", ".pdf")
expect title_and_extension("Mr. Fox") == ("Mr. Fox", "")
expect title_and_extension("in.box/.plan") == (".plan", "")
expect title_and_extension("And Then...") == ("And Then...", "")
