// The helpers for the tests in scenes/, which run the real main on a simulated machine. Each file
// there has one subject, apart from sketches.tests, which is how they all write a round down.
import server/scenarios { CommandResult, read_file, run_command }
import ./scenes/sketches { Sketch, inbox }

fn with_files(files: [(Text, Text)], scene: fn()) {
  scenarios.run(main, autostart: false, files: files.map(file => (file.0[..], file.1.bytes)), scene)
}

// There are manuscripts in in/, and no round yet.
pub fn with_inbox(scene: fn()) { with_files(inbox(), scene) }

// The round is in spring/, beside the inbox.
pub fn with_round(sketch: Sketch, scene: fn()) { with_files(inbox() + sketch.files(), scene) }

// There's nothing but the round's file, with just these bytes.
pub fn with_round_file(contents: Str, scene: fn()) {
  with_files([("spring/round.json", "{contents}")], scene)
}

pub fn round_file() -> Text {
  read_file("spring/round.json") else panic("the round has been started")
}

// Runs a command that has to succeed, and returns what it printed.
pub fn said(arguments: Str) -> Text {
  ended = run_command("spring {arguments}")
  expect (ended.exit_code, ended.stderr) == (0, "")
  ended.stdout
}

pub fn run_all(commands: [Str]) {
  for arguments in commands { _ = said(arguments) }
}

pub fn expect_failure(arguments: Str, exit_code: Int, message: Str) {
  before = read_file("spring/round.json")
  expect run_command("spring {arguments}")
    == CommandResult { exit_code, stderr: "twostories: {message}\n" }
  expect read_file("spring/round.json") == before
}

pub const who_are_you = "several readers share your account; say who you are with --as NAME"

// Plays the default sketch to its end. Ash and Cedar are left, and Dogwood's exclusion runs through
// Cedar.
pub fn settle() {
  run_all([
    "--as Ann next",
    "--as Bob next",
    "--as Ann prefer 1 2",
    "--as Bob prefer 3 4",
    "--as Ann next",
    "--as Ann prefer 1 3",
    "--as Ann next",
    "--as Ann prefer 3 2",
  ])
}

// Makes a circle in the default sketch. Ann answers late, after Bob has taken the pair over and
// said the opposite.
pub fn disagree() {
  _ = said("--as Ann next")
  scenarios.move_clock(72h)
  run_all(["--as Bob next", "--as Bob prefer 2 1"])
  expect said("--as Ann prefer 1 2").ends_with("That closes a circle, which goes to the editor.\n")
}
