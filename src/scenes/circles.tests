// Closing a circle, and who may break it.
import server/scenarios
import ../main { disagree, expect_failure, run_all, said, with_round }
import ./sketches { Sketch, circle_of_four, connected, prefers }

test "a circle goes to the editor, who breaks it" with scenarios {
  with_round(Sketch {}, () => {
    disagree()
    circles = said("circles")
    expect circles == """
      A circle for the editor:
        1 "Ash" over 2 "Birch" (verdict 2, Ann)
        2 "Birch" over 1 "Ash" (verdict 1, Bob)
      `strike VERDICT` breaks a circle.

      """
    expect said("shortlist").ends_with(circles)
    expect_failure("--as Ann strike 1", 1, "that's another reader's verdict")
    expect_failure("--as Eve strike 3", 1, "there's no verdict 3")
    expect said(each("--as Eve strike 1", "--as Bob strike 1"))
      .starts_with("Struck 2 \"Birch\" over 1")
    expect said("circles") == "There are no circles.\n"
    expect_failure(
      "--as Eve strike 2",
      1,
      "that verdict isn't on a circle, so only its reader can strike it",
    )
  })
}

test "the editor is told when reinstating a story closes a circle" with scenarios {
  with_round(Sketch { places: 1, stories: 3, readers: 1 }, () => {
    run_all(["next", "prefer 2 1", "next", "prefer 3 2", "withdraw 2", "next", "prefer 1 3"])
    expect said("reinstate 2") == """
      2 "Birch" is reinstated.
        3 "Cedar" is back in contention.
      That closes a circle, which goes to the editor.

      """
  })
}

test "a declaration that decides a pair says if that closes a circle" with scenarios {
  verdicts = [
    prefers(:ann, 1, 2),
    prefers(:bob, 1, 2),
    prefers(:ann, 2, 3),
    prefers(:bob, 2, 3),
    prefers(:ann, 3, 1),
    prefers(:bob, 3, 1),
    prefers(:eve, 1, 3),
    prefers(:cy, 1, 3),
  ]
  with_round(Sketch { places: 1, quorum: 2, stories: 3, readers: 4, verdicts }, () => {
    expect said("--as Cy declare 3") == """
      Cy is connected to 3 "Cedar", and has no say on it.
        2 "Birch" is back in contention.
        3 "Cedar" is back in contention.
      That closes a circle, which goes to the editor.

      """
  })
}

test "`prefer`, `reinstate` and `next` say whose a circle is" with scenarios {
  is_connected = each(true, false)
  (closes, no_pair) = if is_connected {
    ("which is left to its readers", "a circle is left to its readers")
  } else {
    ("which goes to the editor", "the editor has a circle to break")
  }

  sketch = Sketch {
    places: 1,
    stories: 3,
    connections: if is_connected { [connected(:eve, 2)] } else { [] },
    verdicts: [prefers(:ann, 1, 2), prefers(:bob, 2, 3)],
  }

  with_round(sketch, () => {
    run_all(["withdraw 2", "--as Ann next", "reinstate 2"])
    expect said("--as Ann prefer 3 1") == """
      Recorded 3 "Cedar" over 1 "Ash" (verdict 3, Ann)
      That closes a circle, {closes}.

      """
    expect_failure("--as Bob next", 3, "no pair for now: {no_pair}")
    _ = said("withdraw 3")
    expect said("reinstate 3").ends_with("That closes a circle, {closes}.\n")
  })
}

test "the editor can't strike another's verdict once its circle has gone" with scenarios {
  with_round(Sketch {}, () => {
    disagree()
    _ = said(each("--as Ann strike 2", "--as Ann declare 1", "--as Bob declare 2", "withdraw 1"))
    expect_failure(
      "--as Eve strike 1",
      1,
      "that verdict isn't on a circle, so only its reader can strike it",
    )
  })
}

test "the editor can't rule on a story that they're connected to" with scenarios {
  with_round(Sketch {}, () => {
    disagree()
    _ = said("--as Eve declare 1")
    expect_failure("--as Eve strike {each(1, 2)}", 1, "you've declared a connection to story 1")
  })
}

const left_to_readers =
  "you've declared a connection to story 1, so that circle is left to its readers"

test "the editor leaves a circle to its readers if she's connected to one of its stories"
    with scenarios {
  with_round(Sketch { ..circle_of_four, connections: [connected(:eve, 1)] }, () => {
    expect_failure("--as Eve strike {each(3, 2)}", 1, left_to_readers)
    expect_failure("--as Eve strike 4", 1, "you've declared a connection to story 1")
    expect said("--as Ann strike 3") == """
      Struck 3 "Cedar" over 4 "Dogwood" (verdict 3, Ann)
        2 "Birch" is now excluded.
        3 "Cedar" is now excluded.

      """
  })
}

test "a circle that's left to its readers is headed so, by the editor's lowest story"
    with scenarios {
  declared: List<Int> = each([1], [2, 1])
  connections = declared.map(story => connected(:eve, story))
  with_round(Sketch { ..circle_of_four, connections }, () => {
    circles = said("circles")
    expect circles == """
      A circle for its readers, since the editor is connected to 1 "Ash":
        4 "Dogwood" over 1 "Ash" (verdict 4, Bob)
        1 "Ash" over 2 "Birch" (verdict 1, Ann)
        2 "Birch" over 3 "Cedar" (verdict 2, Bob)
        3 "Cedar" over 4 "Dogwood" (verdict 3, Ann)
      `strike VERDICT` breaks a circle.

      """
    expect said("shortlist").ends_with(circles)
    expect_failure("--as Eve strike 3", 1, left_to_readers)
  })
}

// Two circles share story 3, and a third lies below them.
const two_tangles = Sketch {
  places: 3,
  stories: 8,
  connections: [connected(:eve, 1)],
  verdicts: [
    prefers(:ann, 1, 2),
    prefers(:bob, 2, 3),
    prefers(:ann, 3, 1),
    prefers(:bob, 3, 4),
    prefers(:ann, 4, 5),
    prefers(:bob, 5, 3),
    prefers(:ann, 5, 6),
    prefers(:bob, 6, 7),
    prefers(:ann, 7, 8),
    prefers(:bob, 8, 6),
  ],
}

test "the editor's connection bars her from its whole tangle, and from no other" with scenarios {
  with_round(two_tangles, () => {
    for_readers = "A circle for its readers, since the editor is connected to 1 \"Ash\":"
    expect said("circles").lines().filter(line => line.starts_with("A circle"))
      == ["A circle for the editor:", for_readers, for_readers]
    expect_failure("--as Eve strike 5", 1, left_to_readers)
    expect said("--as Eve strike 10") == """
      Struck 8 "Hazel" over 6 "Fir" (verdict 10, Bob)
        8 "Hazel" is now excluded.

      """
  })
}
