// How a scene writes down the round that it begins with. Stories count from 1, as they do on the
// command line:
//
//   Sketch { places: 1, stories: 3, verdicts: [prefers(:ann, 2, 1), prefers(:bob, 2, 3)] }
//
// A sketch passes through none of the program's rules, so it can be of a damaged round too.
import codec
import json { Json }
import sha256
import ../round { Connection, Hold, Lease, Reader, Story, Verdict, pair_of }

// A round has the first few of these as its readers, so Eve is the editor.
pub table Person | known_as: Str {
  eve            | "Eve"
  ann            | "Ann"
  bob            | "Bob"
  cy             | "Cy"
}

// A round has the first few of these as its stories.
const manuscripts: List<(Text, Text)> = [
  ("Ash", ".txt"),
  ("Birch", ".txt"),
  ("Cedar", ".txt"),
  ("Dogwood", ".txt"),
  ("Elm", ".pdf"),
  ("Fir", ".txt"),
  ("Gum", ".txt"),
  ("Hazel", ".txt"),
]

pub fn text_of(story: Int) -> Text { "Story {story}\n" }

// By default, four stories compete for two places, and Eve, Ann and Bob share the account that runs
// the commands.
pub data Sketch {
  places: Int = 2,
  lease: Lease = 72h,
  quorum: Int = 1,
  stories: Size = 4,
  withdrawn: List<Int> = [],
  empty: List<Int> = [],  // An older version could add a manuscript that has no bytes.
  readers: Size = 3,
  on_another_account: List<Person> = [],
  connections: List<Connection> = [],
  holds: List<Hold> = [],
  verdicts: List<Verdict> = [],
}

pub fn prefers(reader: Person, stronger: Int, weaker: Int, struck_by: Person? = none) -> Verdict {
  Verdict {
    reader: Int(reader),
    stronger: stronger - 1,
    weaker: weaker - 1,
    struck_by: struck_by.map(striker => Size(Int(striker))),
  }
}

pub fn connected(reader: Person, story: Int) -> Connection {
  Connection { reader: Int(reader), story: story - 1 }
}

// The hold lasts until 2099.
pub fn holding(reader: Person, a: Int, b: Int) -> Hold {
  Hold { reader: Int(reader), pair: pair_of(a - 1, b - 1), until: Moment.from_seconds(4070908800) }
}

// These are the rounds that scenes on several subjects begin with.

pub const one_pair = Sketch { places: 1, lease: 25m, stories: 2, readers: 2 }

// Ann has given the first opinion on the only pair.
pub const one_opinion = Sketch { places: 1, quorum: 2, stories: 2, verdicts: [prefers(:ann, 1, 2)] }

pub const circle_of_four = Sketch {
  verdicts: [prefers(:ann, 1, 2), prefers(:bob, 2, 3), prefers(:ann, 3, 4), prefers(:bob, 4, 1)],
}

// Every manuscript is in the editor's inbox, as a path and a text, whether or not it has been
// added.
pub fn inbox() -> List<(Text, Text)> {
  List.filled_by(
    manuscripts.size,
    id => ("in/{manuscripts[id].0}{manuscripts[id].1}", text_of(id + 1)),
  )
}

data SavedRound {
  places: Int,
  lease: Lease,
  quorum: Int,
  stories: List<Story>,
  readers: List<Reader>,
  connections: List<Connection>,
  holds: List<Hold>,
  verdicts: List<Verdict>,
}

SavedRound is Json

// The path and text of each file in the round's folder, which is spring/.
pub fn Sketch.files(self) -> List<(Text, Text)> {
  copies = List.filled_by(@stories, id => ("spring/{@story(id + 1).file}", @copy_of(id + 1)))
  copies + [("spring/round.json", @round_file())]
}

pub fn Sketch.round_file(self) -> Text {
  json.encode(SavedRound {
    places: @places,
    lease: @lease,
    quorum: @quorum,
    stories: List.filled_by(@stories, id => @story(id + 1)),
    readers: Person.all[..@readers].map(person => @reader(person)),
    connections: @connections,
    holds: @holds,
    verdicts: @verdicts,
  })
}

fn Sketch.story(self, number: Int) -> Story {
  (title, extension) = manuscripts[number - 1]
  Story {
    title,
    file: "stories/{number}{extension}",
    digest: codec.hex(sha256.sha256(@copy_of(number))),
    is_withdrawn: @withdrawn.has(number),
  }
}

fn Sketch.copy_of(self, story: Int) -> Text {
  if @empty.has(story) { "" } else { text_of(story) }
}

fn Sketch.reader(self, person: Person) -> Reader {
  Reader { name: person.known_as, account: if @on_another_account.has(person) { 1001 } else { 0 } }
}
