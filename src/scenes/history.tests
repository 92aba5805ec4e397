// A story's history, and whom it's hidden from.
import server/scenarios
import ../main { expect_failure, round_file, run_all, said, with_round }
import ./sketches { Sketch, connected, prefers }

test "anyone may see a story's history, which changes nothing" with scenarios {
  verdicts = [
    prefers(:ann, 2, 1),
    prefers(:bob, 3, 2, struck_by: :bob),
    prefers(:bob, 3, 5),
    prefers(:eve, 3, 2),
    prefers(:ann, 2, 4),
  ]
  sketch = Sketch { stories: 5, verdicts, on_another_account: each([], [:eve, :ann, :bob]) }
  with_round(sketch, () => {
    before = round_file()
    expect said("history 2") == """
      2 "Birch" has 2 wins and 1 loss.
        2 "Birch" over 1 "Ash" (verdict 1, Ann)
        3 "Cedar" over 2 "Birch" (verdict 2, Bob) [struck by Bob]
        3 "Cedar" over 2 "Birch" (verdict 4, Eve)
        2 "Birch" over 4 "Dogwood" (verdict 5, Ann)

      """
    expect said("--as Bob history 1") == """
      1 "Ash" has 0 wins and 1 loss.
        2 "Birch" over 1 "Ash" (verdict 1, Ann)

      """
    for number in [9, 6, 0] {
      expect_failure("history {number}", 1, "there's no story {number}")
    }

    expect round_file() == before
  })
}

test "a story that has no verdicts gets just a heading" with scenarios {
  with_round(Sketch { places: 1, stories: 3, verdicts: [prefers(:ann, 2, 1)] }, () => {
    expect said("history 3") == "3 \"Cedar\" has 0 wins and 0 losses.\n"
  })
}

test "a verdict gets the first mark that applies, and is then no win or loss" with scenarios {
  verdicts = [
    prefers(:ann, 1, 2, struck_by: :eve),
    prefers(:ann, 2, 1),
    prefers(:ann, 1, 3),
    prefers(:bob, 4, 1),
    prefers(:bob, 1, 5),
  ]
  connections = [connected(:ann, 1), connected(:bob, 4)]
  with_round(Sketch { stories: 5, connections, verdicts }, () => {
    _ = said("withdraw 2")
    expect said("history 1") == """
      1 "Ash" has 1 win and 0 losses.
        1 "Ash" over 2 "Birch" (verdict 1, Ann) [struck by Eve]
        2 "Birch" over 1 "Ash" (verdict 2, Ann) [a story is withdrawn]
        1 "Ash" over 3 "Cedar" (verdict 3, Ann) [its reader is connected]
        4 "Dogwood" over 1 "Ash" (verdict 4, Bob) [its reader is connected]
        1 "Ash" over 5 "Elm" (verdict 5, Bob)

      """
    expect said("history 2") == """
      2 "Birch" has 0 wins and 0 losses.
        1 "Ash" over 2 "Birch" (verdict 1, Ann) [struck by Eve]
        2 "Birch" over 1 "Ash" (verdict 2, Ann) [a story is withdrawn]

      """
  })
}

test "a history lists a verdict on a circle like any other" with scenarios {
  verdicts = [prefers(:ann, 1, 2), prefers(:bob, 2, 3), prefers(:eve, 3, 1)]
  with_round(Sketch { verdicts }, () => {
    expect said("history 3") == """
      3 "Cedar" has 1 win and 1 loss.
        2 "Birch" over 3 "Cedar" (verdict 2, Bob)
        3 "Cedar" over 1 "Ash" (verdict 3, Eve)

      """
  })
}

test "a history lists a pair's opinions, even outvoted ones, only while it's decided"
    with scenarios {
  verdicts = [prefers(:ann, 2, 1), prefers(:bob, 1, 2)]
  with_round(Sketch { places: 1, stories: 2, verdicts }, () => {
    _ = said("quorum 2")
    expect said("history 1") == "1 \"Ash\" has 0 wins and 0 losses.\n"
    run_all(["--as Eve next", "--as Eve prefer 2 1"])
    expect said("history 1") == """
      1 "Ash" has 1 win and 2 losses.
        2 "Birch" over 1 "Ash" (verdict 1, Ann)
        1 "Ash" over 2 "Birch" (verdict 2, Bob)
        2 "Birch" over 1 "Ash" (verdict 3, Eve)

      """
    _ = said("--as Eve strike 3")
    expect said("history 1") == """
      1 "Ash" has 0 wins and 0 losses.
        2 "Birch" over 1 "Ash" (verdict 3, Eve) [struck by Eve]

      """
  })
}

test "an opinion on an undecided pair is in the history for its own reader alone" with scenarios {
  with_round(Sketch { places: 1, stories: 2, verdicts: [prefers(:ann, 1, 2)] }, () => {
    run_all(["quorum 2", "--as Eve next", "--as Eve prefer 2 1"])
    expect said("--as Ann history 1") == """
      1 "Ash" has 1 win and 0 losses.
        1 "Ash" over 2 "Birch" (verdict 1, Ann)

      """
    expect said("--as Eve history 1") == """
      1 "Ash" has 0 wins and 1 loss.
        2 "Birch" over 1 "Ash" (verdict 2, Eve)

      """

    // A caller who gives no name on the shared account isn't taken for the editor.
    nothing = "1 \"Ash\" has 0 wins and 0 losses.\n"
    for who in ["--as Bob ", "--as Cy ", ""] { expect said("{who}history 1") == nothing }
  })
}

test "a reader's name doesn't get her hidden opinion for a caller on another account"
    with scenarios {
  verdicts = [prefers(:ann, 1, 2), prefers(:eve, 2, 1)]
  with_round(Sketch { quorum: 2, on_another_account: [:ann], verdicts }, () => {
    expect said("--as Ann history 1") == "1 \"Ash\" has 0 wins and 0 losses.\n"
  })
}

test "a withdrawal doesn't show a reader the opinion on a pair that she may yet be dealt"
    with scenarios {
  with_round(Sketch { places: 1, stories: 2, verdicts: [prefers(:ann, 2, 1)] }, () => {
    run_all(["quorum 2", "withdraw {each(1, 2)}"])
    nothing = "1 \"Ash\" has 0 wins and 0 losses.\n"
    for who in ["--as Bob ", "--as Eve ", ""] { expect said("{who}history 1") == nothing }
    expect said("--as Ann history 1")
      == nothing + "  2 \"Birch\" over 1 \"Ash\" (verdict 1, Ann) [a story is withdrawn]\n"
  })
}

test "a withdrawn story's history still has its decided pairs, and verdicts that are no opinions"
    with scenarios {
  verdicts = [prefers(:ann, 2, 1), prefers(:ann, 3, 2), prefers(:eve, 3, 2), prefers(:eve, 2, 4)]
  with_round(Sketch { connections: [connected(:eve, 4)], verdicts }, () => {
    run_all(["quorum 2", "withdraw 2"])
    heading = "2 \"Birch\" has 0 wins and 0 losses.\n"
    for_anyone = """
        3 "Cedar" over 2 "Birch" (verdict 2, Ann) [a story is withdrawn]
        3 "Cedar" over 2 "Birch" (verdict 3, Eve) [a story is withdrawn]
        2 "Birch" over 4 "Dogwood" (verdict 4, Eve) [a story is withdrawn]

      """
    for_ann = "  2 \"Birch\" over 1 \"Ash\" (verdict 1, Ann) [a story is withdrawn]\n"
    expect said("--as Bob history 2") == heading + for_anyone
    expect said("--as Ann history 2") == heading + for_ann + for_anyone
  })
}
