// The shortlist and its exclusions, and how declarations and withdrawals change them.
import server/scenarios
import ../main { expect_failure, run_all, said, settle, who_are_you, with_round }
import ./sketches { Sketch, holding, prefers }

test "the shortlist comes with the chains behind every exclusion" with scenarios {
  with_round(Sketch {}, () => {
    expect said("shortlist").starts_with("Still in contention: 4 stories for 2 places\n")
    settle()
    expect_failure("--as Eve next", 3, "there's nothing to compare: the shortlist is settled")
    expect said("shortlist") == """
      The shortlist is settled: 2 stories for 2 places
        1 "Ash"
        3 "Cedar"

      2 "Birch" is excluded:
        1 "Ash" over 2 "Birch" (verdict 1, Ann)
        3 "Cedar" over 2 "Birch" (verdict 4, Ann)

      4 "Dogwood" is excluded:
        3 "Cedar" over 4 "Dogwood" (verdict 2, Bob)
          1 "Ash" over 3 "Cedar" (verdict 3, Ann)

      """
  })
}

test "the shortlist says when no reader may judge the pairs that are left" with scenarios {
  with_round(Sketch { places: 1, stories: 3, readers: 2 }, () => {
    run_all(["--as Eve declare 1", "--as Ann declare 2"])
    expect_failure("declare 2", 1, who_are_you)
    expect said("shortlist") == """
      Still in contention: 3 stories for 1 place
        1 "Ash"
        2 "Birch"
        3 "Cedar"

      """

    run_all(["--as Ann next", "--as Ann prefer 1 3"])
    expect said("shortlist") == """
      Still in contention: 2 stories for 1 place
        1 "Ash"
        2 "Birch"

      No reader may judge the pairs that are left, such as 1 "Ash" and 2 "Birch". A new reader could.

      3 "Cedar" is excluded:
        1 "Ash" over 3 "Cedar" (verdict 1, Ann)

      """

    _ = said("join Bob")
    expect not said("shortlist").contains("No reader")
    expect said("--as Bob next").contains("`prefer 1 2`")
  })
}

test "a late declaration lifts the exclusions that rested on the reader's say" with scenarios {
  with_round(Sketch {}, () => {
    settle()
    _ = said("--as Bob declare 3")
    expect said("why 4") == "4 \"Dogwood\" isn't excluded.\n"
    expect said("why 2").contains("is excluded")
  })
}

test "a declaration says which stories it has put back in contention, if any" with scenarios {
  verdicts = [prefers(:ann, 2, 1), prefers(:bob, 2, 3)]
  with_round(Sketch { places: 1, stories: 3, verdicts }, () => {
    declared = "Ann is connected to 2 \"Birch\", and has no say on it.\n"
    expect said("--as Ann declare 2") == declared + "  1 \"Ash\" is back in contention.\n"
    expect said("--as Ann declare 2") == declared
  })
}

test "a withdrawal lifts the exclusions that depended on the story, and can be undone"
    with scenarios {
  with_round(Sketch {}, () => {
    settle()
    settled = said("shortlist")
    expect_failure("--as Ann withdraw 3", 1, "only the editor can do that")
    expect said("withdraw 3") == """
      3 "Cedar" is withdrawn.
        2 "Birch" is back in contention.
        4 "Dogwood" is back in contention.

      """
    expect said("add in/Cedar.txt") == "Cedar is here already, as 3 \"Cedar\" (withdrawn)\n"

    // Ash stood above Dogwood only by way of Cedar.
    expect said("--as Bob next").contains("`prefer 1 4`")
    expect_failure("--as Ann reinstate 3", 1, "only the editor can do that")
    expect said("reinstate 3").contains("4 \"Dogwood\" is now excluded")
    expect said("shortlist") == settled
    expect said("--as Bob next").contains("doesn't need this answer")
  })
}

test "asking why a withdrawn story isn't on the shortlist gets the reason" with scenarios {
  with_round(Sketch {}, () => {
    settle()
    _ = said("withdraw 4")
    expect said("why 4") == "4 \"Dogwood\" is withdrawn.\n"
  })
}

test "a withdrawal leaves an exclusion that other verdicts support, and a pair that's held"
    with scenarios {
  verdicts = [
    prefers(:ann, 1, 3),
    prefers(:bob, 3, 4),
    prefers(:ann, 3, 5),
    prefers(:eve, 2, 5),
    prefers(:bob, 1, 2),
  ]
  with_round(Sketch { stories: 5, holds: [holding(:bob, 2, 4)], verdicts }, () => {
    expect said("why 4") == """
      4 "Dogwood" is excluded:
        3 "Cedar" over 4 "Dogwood" (verdict 2, Bob)
          1 "Ash" over 3 "Cedar" (verdict 1, Ann)

      """
    expect said("withdraw 3") == """
      3 "Cedar" is withdrawn.
        4 "Dogwood" is back in contention.
        5 "Elm" is still excluded, by other verdicts.

      """
    expect said("stories") == """
      1 "Ash"
      2 "Birch"
      3 "Cedar" (withdrawn)
      4 "Dogwood"
      5 "Elm"

      """
    expect said("reinstate 3") == "3 \"Cedar\" is reinstated.\n  4 \"Dogwood\" is now excluded.\n"
    expect said("--as Bob next") == """
      Which is stronger?
        2 "Birch"  spring/stories/2.txt
        4 "Dogwood"  spring/stories/4.txt
      Answer `prefer 2 4` or `prefer 4 2`, stronger first. The pair is yours until 2099-01-01 00:00 UTC.
      The shortlist doesn't need this answer now. You may still give it, or `release` the pair.

      """
    expect said("--as Bob release") == "You hold no pair now.\n"
  })
}
