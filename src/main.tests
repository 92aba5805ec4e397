// These tests run the real main on a simulated machine.
import server/scenarios {
  CommandResult, check_all_or_nothing, check_concurrent, read_file, run_command, write_file,
}

fn with_inbox(scene: fn()) {
  scenarios.run(
    main,
    autostart: false,
    files: [
      ("in/Ash.txt", "a"),
      ("in/Birch.txt", "b"),
      ("in/Cedar.txt", "c"),
      ("in/Damson.txt", "d"),
      ("in/Elm.pdf", "e"),
    ],
    scene,
  )
}

// Runs a command that has to succeed, and returns what it printed.
fn said(arguments: Str) -> Text {
  ended = run_command("spring {arguments}")
  expect (ended.exit_code, ended.stderr) == (0, "")
  ended.stdout
}

fn run_all(commands: [Str]) {
  for arguments in commands { _ = said(arguments) }
}

fn expect_failure(arguments: Str, exit_code: Int, message: Str) {
  before = read_file("spring/round.json")
  expect run_command("spring {arguments}")
    == CommandResult { exit_code, stderr: "twostories: {message}\n" }
  expect read_file("spring/round.json") == before
}

// Four stories compete for two places.
fn with_round(scene: fn()) {
  with_inbox(() => {
    run_all([
      "init --editor Eve --places 2",
      "add in/Ash.txt in/Birch.txt in/Cedar.txt in/Damson.txt",
      "join Ann",
      "join Bo",
    ])
    scene()
  })
}

fn edit_saved(old_text: Str, new_text: Str) {
  saved = read_file("spring/round.json") else panic("the round has been started")
  expect saved.contains(old_text)
  write_file("spring/round.json", saved.replace(old_text, new_text))
}

test "a round starts only in a folder that has nothing else in it" with scenarios {
  with_round(() => {
    expect_failure("init --editor Eve --places 2", 2, "a round needs a folder that's new or empty")
    expect run_command("in init --editor Eve --places 2").exit_code == 2
    expect run_command("new init --editor Eve --places 0").exit_code == 2
    expect run_command("in join Ann").stderr.contains("that folder has no round")
  })
}

test "a manuscript is copied in once, and a batch is added whole or not at all" with scenarios {
  with_round(() => {
    expect_failure("add in/Elm.pdf in/Fir", 2, "in/Fir: no such file or folder")
    expect said("add in/Elm.pdf in/Ash.txt")
      == "Added 5 \"Elm\"\nAsh is here already, as 1 \"Ash\"\n"
    expect read_file("spring/stories/5.pdf") == "e"
    expect_failure("--as Ann add in/Elm.pdf", 1, "only the editor can do that")
  })
}

test "nobody can act as a reader on another account" with scenarios {
  with_round(() => {
    edit_saved(`"account":0`, `"account":1001`)
    expect_failure("add in/Elm.pdf", 1, "you aren't a reader here yet; `join NAME` makes you one")
    expect_failure("--as Eve add in/Elm.pdf", 1, "your account has no reader of that name")
    expect_failure("join Ann", 1, "another reader has that name")
    expect said("join Cy") == "Cy is a reader.\n"
    expect_failure("join Di", 1, "your account has already joined, as Cy")
    expect_failure("add in/Elm.pdf", 1, "only the editor can do that")
  })
}

test "a damaged round is reported, and isn't written over" with scenarios {
  with_round(() => {
    edit_saved(
      `"verdicts":[]`,
      each(`"verdicts":[`, `"verdicts":[{"reader":0,"stronger":0,"weaker":4}]`),
    )
    damaged = read_file("spring/round.json")
    ended = run_command("spring join Cy")
    expect ended.exit_code == 2 and ended.stderr.contains("is damaged")
    expect read_file("spring/round.json") == damaged
  })
}

test "two readers can join at once" with scenarios {
  with_round(() => check_concurrent("spring join Cy", "spring join Di"))
}

test "a round is started whole or not at all" with scenarios {
  with_inbox(() => check_all_or_nothing("spring init --editor Eve --places 2"))
}
