// Who a caller is taken for, and who may join under which name.
import server/scenarios
import ../main { expect_failure, run_all, said, settle, who_are_you, with_round }
import ./sketches { Sketch }

test "nobody can act as a reader on another account" with scenarios {
  with_round(Sketch { on_another_account: [:eve, :ann, :bob] }, () => {
    expect_failure("add in/Elm.pdf", 1, "you aren't a reader here yet; `join NAME` makes you one")
    expect_failure("--as Eve add in/Elm.pdf", 1, "your account has no reader of that name")
    expect_failure("join Ann", 1, "another reader has that name")
    expect said("join Cy") == "Cy is a reader.\n"
    expect_failure("join Di", 1, "your account has already joined, as Cy")
    expect_failure("add in/Elm.pdf", 1, "only the editor can do that")
  })
}

test "the editor's account can't take her name again in another case" with scenarios {
  with_round(Sketch { stories: 0, readers: 1 }, () => {
    expect_failure("join eve", 1, "another reader has that name")
  })
}

test "a reader can't leave their connections behind by spelling their name another way"
    with scenarios {
  with_round(Sketch {}, () => {
    run_all(["join Zo\u{eb}", "--as Zo\u{eb} declare 1", "--as Ann declare 1"])
    expect_failure(
      "join {each("ann", "ANN", "Ann\u{a0}", "Zoe\u{308}")}",
      1,
      "another reader has that name",
    )
    expect said("join Zoe") == "Zoe is a reader.\n"
  })
}

test "a reader who forgets `--as` is asked who she is, and isn't taken for the editor"
    with scenarios {
  with_round(Sketch {}, () => {
    _ = said("--as Ann declare 1")
    expect_failure(each("next", "declare 2"), 1, who_are_you)
  })
}

test "on a shared account, being asked who you are comes before any other refusal" with scenarios {
  with_round(Sketch {}, () => {
    if each(true, false) { _ = said("--as Eve next") } else { settle() }
    command = each(
      "declare 9",
      "next",
      "next --anyway",
      "next --wait",
      "prefer 1 2",
      "prefer 1 1",
      "prefer 1 9",
      "release",
      "strike 1",
      "strike 9",
    )

    expect_failure(command, 1, who_are_you)
  })
}

test "a reader who has an account to herself needs no `--as`, though others share one"
    with scenarios {
  with_round(Sketch { on_another_account: [:eve, :ann, :bob] }, () => {
    expect_failure("prefer 1 1", 1, "name two different stories")
    expect_failure("strike 1", 1, "there's no verdict 1")
    run_all(["join Cy", "declare 4", "next", "release", "next"])
    expect said("prefer 1 2").ends_with("(verdict 1, Cy)\n")
    expect said("strike 1").starts_with("Struck")
  })
}
