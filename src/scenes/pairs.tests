// Dealing a pair, holding it and answering it.
import server/scenarios
import ../main { expect_failure, run_all, said, with_round }
import ./sketches { Sketch, one_pair }

test "a reader is dealt a pair, keeps it, and answers it" with scenarios {
  with_round(Sketch {}, () => {
    pair = said("--as Ann next")
    expect pair.starts_with("""
      Which is stronger?
        1 "Ash"  spring/stories/1.txt
        2 "Birch"  spring/stories/2.txt
      Answer `prefer 1 2` or `prefer 2 1`, stronger first. The pair is yours until 20
      """)
    expect said("--as Ann next") == pair
    expect said("--as Bob next").contains("`prefer 3 4`")
    expect_failure("--as Bob prefer 1 2", 1, "you don't hold that pair; `next` shows yours")
    expect_failure("--as Ann prefer 1 1", 1, "name two different stories")
    expect_failure("--as Ann prefer 1 5", 1, "there's no story 5")
    expect_failure("--as Ann prefer 0 1", 1, "there's no story 0")
    expect said("--as Ann prefer 2 1") == "Recorded 2 \"Birch\" over 1 \"Ash\" (verdict 1, Ann)\n"
  })
}

test "a pair goes to another reader once it's released, lapses or meets a connection"
    with scenarios {
  with_round(Sketch {}, () => {
    _ = said("--as Ann next")
    match each("release", "declare 2", "") {
      "" => scenarios.move_clock(72h)
      command => _ = said("--as Ann {command}")
    }

    expect said("--as Bob next").contains("`prefer 1 2`")
  })
}

test "a pair that's been taken over stays so if the clock is set back" with scenarios {
  with_round(Sketch {}, () => {
    _ = said("--as Ann next")
    scenarios.move_clock(72h)
    expect said("--as Bob next").contains("`prefer 1 2`")
    scenarios.move_clock(-1h)
    expect said("--as Bob next").contains("`prefer 1 2`")
    expect said("--as Ann next").contains("`prefer 3 4`")
  })
}

test "a connected reader can't answer, and is dealt other stories" with scenarios {
  with_round(Sketch {}, () => {
    run_all(["--as Ann next", "--as Ann declare 2"])
    expect_failure("--as Ann prefer 2 1", 1, "you've declared a connection to story 2")
    expect said("--as Ann next").contains("`prefer 1 3`")
  })
}

test "a withdrawal takes the story from the reader who holds it" with scenarios {
  with_round(Sketch {}, () => {
    run_all(["--as Ann next", "withdraw 2"])
    expect_failure("--as Ann prefer 1 2", 1, "story 2 has been withdrawn")
    expect said("--as Ann next").contains("`prefer 1 3`")
  })
}

test "a reader is told why there's no pair, and may take a risky one anyway" with scenarios {
  with_round(one_pair, () => {
    _ = said("--as Ann next")
    _ = said("add in/Cedar.txt")
    expect_failure(
      "--as Eve next",
      3,
      "no pair for now: others' answers may well settle the ones that are left; --anyway takes one",
    )
    expect said("--as Eve next --anyway").contains("`prefer 1 3`")

    run_all(["withdraw 3", "--as Eve declare 1"])
    expect_failure(
      "--as Eve next",
      3,
      "no pair for now: the ones that are left have stories that you're connected to",
    )

    scenarios.move_clock(25m)
    run_all(["join Bob", "--as Bob next", "--as Bob prefer 2 1", "--as Ann prefer 1 2"])
    expect_failure("--as Bob next", 3, "no pair for now: a circle is left to its readers")
  })
}
