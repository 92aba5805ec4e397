// `add`, and the copies that it keeps on the shelf, which is the round's stories/ folder.
import file_details
import io
import server/scenarios { read_file, run_command, start_command, write_file }
import ../main { expect_failure, round_file, run_all, said, settle, with_inbox, with_round }
import ./sketches { Sketch, text_of }

// Every file on the machine, apart from the round's own.
fn other_files() -> Map<Text, List<u8>> {
  var files = scenarios.main_host().edit_disk(disk => copy disk.files)
  files.retain((path, _) => path != "spring/round.json")
  files
}

fn expect_refused_batch(files: Str, message: Str) {
  before = other_files()
  expect_failure("add {files}", 2, message)
  expect other_files() == before
}

fn in_the_way(name: Str) -> Text {
  "stories/{name} is in the way; move it out of the round's folder"
}

test "a manuscript is copied in once, and a batch is added whole or not at all" with scenarios {
  with_round(Sketch {}, () => {
    expect_failure("add in/Elm.pdf in/Yew", 2, "in/Yew: no such file or folder")
    expect said("add in/Elm.pdf in/Ash.txt")
      == "Added 5 \"Elm\"\nAsh is here already, as 1 \"Ash\"\n"
    expect read_file("spring/stories/5.pdf") == text_of(5)
    expect_failure("--as Ann add in/Elm.pdf", 1, "only the editor can do that")
  })
}

test "a manuscript that's named twice in one batch is added once" with scenarios {
  with_round(Sketch {}, () => {
    expect said("add in/Elm.pdf in/Elm.pdf")
      == "Added 5 \"Elm\"\nElm is here already, as 5 \"Elm\"\n"
  })
}

test "a batch that adds no story leaves even the round's file as it was written" with scenarios {
  with_round(Sketch {}, () => {
    by_hand = " {round_file()}"
    write_file("spring/round.json", by_hand)
    expect said("add in/Ash.txt") == "Ash is here already, as 1 \"Ash\"\n"
    expect round_file() == by_hand
  })
}

test "a batch that's refused leaves no manuscript under another story's number" with scenarios {
  with_round(Sketch {}, () => {
    expect_failure("add in/Elm.pdf in/Yew.txt", 2, "in/Yew.txt: no such file or folder")
    write_file("in/Yew.txt", "y")
    expect said("add in/Yew.txt") == "Added 5 \"Yew\"\n"
    expect (read_file("spring/stories/5.txt"), read_file("spring/stories/5.pdf")) == ("y", none)
  })
}

test "a batch with an empty file is refused, before anything is said to be in the way"
    with scenarios {
  with_round(Sketch {}, () => {
    for name in ["Yew.docx", "Oak.pdf"] { write_file(name, "") }
    if each(false, true) { write_file("spring/stories/5.md", "My notes\n") }
    expect_refused_batch("Yew.docx Oak.pdf", "Yew.docx is empty")
    expect_refused_batch("in/Elm.pdf Yew.docx", "Yew.docx is empty")
    expect_refused_batch("in/Ash.txt ./in/../Oak.pdf Yew.docx", "./in/../Oak.pdf is empty")
  })
}

test "a round that already has an empty story still works, but takes no other" with scenarios {
  with_round(Sketch { empty: [1] }, () => {
    write_file("Oak.pdf", "")
    settle()
    expect said("add in/Elm.pdf") == "Added 5 \"Elm\"\n"
    expect_refused_batch("Oak.pdf", "Oak.pdf is empty")
  })
}

test "a manuscript that changes while its batch is being copied isn't added" with scenarios {
  with_round(Sketch {}, () => {
    scenarios.set_disk_fault(:slow(1s))
    adding = start_command("spring add in/Elm.pdf")
    scenarios.wait(500ms)
    write_file("in/Elm.pdf", "revised")
    expect adding.wait_for_exit(1m) == 2
    expect read_file("spring/stories/5.pdf") is none and not said("stories").contains("Elm")
  })
}

test "adding a story removes none of the editor's own files from the shelf" with scenarios {
  with_round(Sketch {}, () => {
    own = "spring/stories/{each("4.pdf", "5.notes.txt", "6.txt", "notes")}"
    write_file(own, "mine")
    _ = said("add in/Elm.pdf")
    expect read_file(own) == "mine"
  })
}

test "manuscripts that the editor has numbered and shelved herself are added as they are"
    with scenarios {
  with_round(Sketch { stories: 0 }, () => {
    for number in 1..=3 { write_file("spring/stories/{number}.txt", text_of(number)) }

    before = other_files()
    expect said("add spring/stories/1.txt spring/stories/2.txt spring/stories/3.txt")
      == "Added 1 \"1\"\nAdded 2 \"2\"\nAdded 3 \"3\"\n"
    expect other_files() == before
  })
}

test "after an older round is restored, the stories that it lacks can be added from the shelf"
    with scenarios {
  with_round(Sketch {}, () => {
    backup = round_file()
    _ = said("add in/Elm.pdf")
    write_file("spring/round.json", backup)
    before = other_files()
    expect said("add spring/stories/4.txt spring/stories/5.pdf")
      == "4 is here already, as 4 \"Dogwood\"\nAdded 5 \"5\"\n"
    expect other_files() == before
  })
}

test "notes that have the next number block a new story, but not a duplicate or themselves"
    with scenarios {
  with_round(Sketch { stories: 2 }, () => {
    write_file("spring/stories/3.md", "My notes\n")
    expect_refused_batch("in/Cedar.txt", in_the_way("3.md"))
    expect said("add in/Ash.txt") == "Ash is here already, as 1 \"Ash\"\n"
    expect said("add in/Ash.txt spring/stories/3.md in/Cedar.txt")
      == "Ash is here already, as 1 \"Ash\"\nAdded 3 \"3\"\nAdded 4 \"Cedar\"\n"
    expect read_file("spring/stories/3.md") == "My notes\n"
  })
}

test "a colleague's file serves as a copy only if the readers can already read it" with scenarios {
  with_inbox(() => {
    machine = scenarios.main_host()
    machine.edit_disk(disk => { disk.user = 1001 })
    run_all(["init --editor Eve --places 1", "add in/Ash.txt"])
    mode = each(0o664, 0o604)
    machine.edit_disk(disk => { disk.user = 0 })
    write_file("spring/stories/2.pdf", text_of(5))
    machine.run_function(() => {
      folder = io.Folder.open_to_edit("spring") catch _ { panic("the round has been started") }
      file_details.set_metadata(folder, "stories/2.pdf", mode: mode, user: 1002) catch _ {
        panic("root can give a file away")
      }
    })

    machine.edit_disk(disk => { disk.user = 1001 })
    if mode == 0o664 {
      expect said("add in/Elm.pdf") == "Added 2 \"Elm\"\n"
    } else {
      expect_refused_batch("in/Elm.pdf", "spring/stories/2.pdf: access is denied")
    }
  })
}

// The two drawn tests below make their files from these. After a round of eight stories, 9 comes
// before 10 by number but not by name.
type NearbyNumber = Int where 8 <= it <= 11

table Ending | text: Str    | extension: Str {
  bare       | ""           | ""
  pdf        | ".pdf"       | ".pdf"
  txt        | ".txt"       | ".txt"
  notes      | ".notes.txt" | ".txt"
}

// A file that's named by a number, and whose text is that of a story with some number.
data Paper { is_shelved: Bool, number: NearbyNumber, ending: Ending, story: NearbyNumber }

fn Paper.path(self) -> Text {
  "{if @is_shelved { "spring/stories" } else { "in" }}/{@number}{@ending.text}"
}

fn Paper.write(self) { write_file(@path(), text_of(@story)) }

fn paths_of(papers: [Paper]) -> Text { papers.map(paper => paper.path()).join(" ") }

// What matters about a copy, apart from its number.
data Contents { extension: Text, text: Text }

// What a copy of the file would have, if the file is there. Another paper may have overwritten it.
fn Paper.contents(self) -> Contents? {
  Contents { extension: @ending.extension, text: try read_file(@path()) }
}

// The files on the shelf that have this number.
fn copies_of(number: Int) -> List<Contents> {
  ["", ".pdf", ".txt"].filter_map(extension => Contents {
    extension,
    text: try read_file("spring/stories/{number}{extension}"),
  })
}

// The name of the first file that stands where this batch's copies would go, in a round whose
// stories have these texts.
fn first_in_the_way(known: [Text], batch: [Paper]) -> Text? {
  var texts = copy known
  for wanted in batch.filter_map(paper => paper.contents()) {
    if texts.has(wanted.text) { continue }
    texts.push(wanted.text)
    if copies_of(texts.size).first_where(found => found != wanted) is some(obstacle) {
      return "{texts.size}{obstacle.extension}"
    }
  }

  none
}

type Papers = List<Paper> where it.size <= 4

test "whatever is on the shelf, a batch is added or refused, and every file keeps its bytes" (
  strays: Papers,
  batch: Papers,
  blanks: Papers,
) with scenarios {
  if batch.is_empty() { return }
  with_round(Sketch { stories: 8 }, () => {
    for paper in strays + batch { paper.write() }
    for paper in blanks { write_file(paper.path(), "") }
    if batch.first_where(paper => read_file(paper.path()) == "") is some(blank) {
      expect_refused_batch(paths_of(batch), "{blank.path()} is empty")
      return
    }

    var texts = List.filled_by(8, id => text_of(id + 1))
    if first_in_the_way(texts, batch) is some(name) {
      expect_refused_batch(paths_of(batch), in_the_way(name))
      return
    }

    var expected = other_files()
    for Contents { extension, text } in batch.filter_map(paper => paper.contents()) {
      if texts.has(text) { continue }
      texts.push(text)
      _ = expected.get_or_insert("spring/stories/{texts.size}{extension}", copy text.bytes)
    }

    _ = said("add {paths_of(batch)}")
    expect other_files() == expected
    expect said("stories").lines().size == texts.size
  })
}

const missing = Paper { is_shelved: false, number: 11, ending: :txt, story: 11 }

// With so few to choose from, a batch often repeats one that was cut short.
const on_offer: List<Paper> = [
  Paper { is_shelved: false, number: 8, ending: :txt, story: 8 },
  Paper { is_shelved: false, number: 9, ending: :pdf, story: 9 },
  Paper { is_shelved: false, number: 10, ending: :bare, story: 10 },
  missing,
]

type Choice = Int where 0 <= it < 4
type FewSyncs = Int where 0 <= it <= 8

data Batch { choices: List<Choice>, disk_fails_after: FewSyncs? } where 1 <= choices.size <= 3

type Batches = List<Batch> where it.size <= 4

// The paper behind each of the round's stories, going by the titles that `stories` lists.
fn added_papers() -> List<Paper> {
  var papers = List<Paper>()
  for id, line in said("stories").lines() {
    paper = on_offer.first_where(paper => line == "{id + 1} \"{paper.number}\"")
      else panic("only these were submitted")
    papers.push(paper)
  }

  papers
}

test "whichever batches fail, a story's number is on its own manuscript and no other" (
  batches: Batches,
) with scenarios {
  with_round(Sketch { stories: 0 }, () => {
    for paper in on_offer {
      if paper != missing { paper.write() }
    }

    for batch in batches {
      papers = batch.choices.map(choice => on_offer[choice])
      before = List.filled_by(3, id => copies_of(id + 1))
      obstacle = first_in_the_way(added_papers().map(paper => text_of(paper.story)), papers)
      if batch.disk_fails_after is some(syncs) {
        scenarios.set_disk_fault(:error_after(syncs), optional: true)
      }

      ended = run_command("spring add {paths_of(papers)}")
      scenarios.set_disk_fault(:ok)
      if papers.has(missing) {
        expect List.filled_by(3, id => copies_of(id + 1)) == before
      } else if obstacle is some(name) {
        expect ended.exit_code == 2 and List.filled_by(3, id => copies_of(id + 1)) == before
        if batch.disk_fails_after is none { expect ended.stderr.contains(in_the_way(name)) }
      } else if batch.disk_fails_after is none {
        expect ended.exit_code == 0
      }

      for id, paper in added_papers() {
        expect copies_of(id + 1)
          == [Contents { extension: paper.ending.extension, text: text_of(paper.story) }]
      }
    }
  })
}
