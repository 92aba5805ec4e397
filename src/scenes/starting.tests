// Starting a round.
import server/scenarios { read_file, run_command }
import ../main { expect_failure, run_all, said, with_inbox, with_round }
import ./sketches { Sketch }

test "`init`, `add` and `join` make the round that a sketch stands for" with scenarios {
  (option, lease) = each(("", 72h), (" --lease 25m", 25m))
  with_inbox(() => {
    expect said("init --editor Eve --places 2{option}")
      == "Started a round with 2 places on its shortlist.\n"
    run_all(["add in/Ash.txt in/Birch.txt in/Cedar.txt in/Dogwood.txt", "join Ann", "join Bob"])
    for (path, text) in Sketch { lease }.files() { expect read_file(path) == text }
  })
}

test "a round starts only in a folder that has nothing else in it" with scenarios {
  with_round(Sketch {}, () => {
    expect_failure("init --editor Eve --places 2", 2, "a round needs a folder that's new or empty")
    expect run_command("in init --editor Eve --places 2").exit_code == 2
    expect run_command("new init --editor Eve --places 0").exit_code == 2
    expect run_command("in join Ann").stderr.contains("that folder has no round")
  })
}

test "a round that has no stories yet isn't started over either" with scenarios {
  with_round(Sketch { stories: 0, readers: 2 }, () => {
    expect_failure(
      "init --editor {each("Eve", "Fay")} --places 2",
      2,
      "a round needs a folder that's new or empty",
    )
  })
}
