// Asking for second opinions.
import server/scenarios
import ../main { expect_failure, said, with_round, with_round_file }
import ./saved_rounds { round_before_quorums }
import ./sketches { Sketch, one_opinion }

const needs_another = "no pair for now: the ones that are left need another reader's opinion"

test "only the editor sets the quorum, to no more than there are readers" with scenarios {
  with_round(Sketch {}, () => {
    expect_failure("--as Ann quorum {each(0, 2, 9)}", 1, "only the editor can do that")
    expect_failure("quorum {each(0, -1)}", 1, "the quorum can't be lowered")
    expect_failure("quorum 4", 1, "there aren't that many readers")
    for size in [1, 3, 3] { expect said("quorum {size}") == "The quorum is {size}.\n" }
  })
}

test "a quorum that's raised mid-round asks for second opinions" with scenarios {
  with_round_file(round_before_quorums, () => {
    expect said("quorum 2") == "The quorum is 2.\n  2 \"Birch\" is back in contention.\n"
    expect_failure(
      "--as Ann next",
      3,
      "no pair for now: others' answers may well settle the ones that are left; --anyway takes one",
    )
    expect said("--as Eve prefer 2 1") == """
      Recorded 2 "Birch" over 1 "Ash" (verdict 4, Eve)
      That pair is decided for 2 "Birch".

      """
    expect said("shortlist") == """
      Still in contention: 2 stories for 1 place
        2 "Birch"
        3 "Cedar"

      1 pair awaits another opinion.

      1 "Ash" is excluded:
        2 "Birch" over 1 "Ash" (verdict 1, Ann; verdict 4, Eve; against: verdict 2, Bob)

      """
    expect_failure("--as Ann next --anyway", 3, needs_another)
    expect_failure("quorum 1", 1, "the quorum can't be lowered")
    expect said("--as Ann strike 1") == """
      Struck 2 "Birch" over 1 "Ash" (verdict 1, Ann)
        1 "Ash" is back in contention.

      """
  })
}

test "an awaiting pair looks like any other, and has one holder at a time" with scenarios {
  with_round(one_opinion, () => {
    expect said("--as Bob next").starts_with("""
      Which is stronger?
        1 "Ash"  spring/stories/1.txt
        2 "Birch"  spring/stories/2.txt
      Answer `prefer 1 2` or `prefer 2 1`, stronger first. The pair is yours until 20
      """)
    expect_failure("--as Eve next", 3, "no pair for now: other readers hold the ones that are left")
    expect_failure("--as Ann next", 3, needs_another)
    expect_failure("--as Ann prefer 2 1", 1, "you don't hold that pair; `next` shows yours")
    expect said("--as Ann prefer 1 2").ends_with("(verdict 1, Ann)\nThat pair is undecided.\n")
  })
}
