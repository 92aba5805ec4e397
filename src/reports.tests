import ./samples { judged }

test "an exclusion is shown as chains that lead up from the story" {
  round = judged(4, 5, [(2, 4), (3, 4), (1, 2), (0, 1)])
  expect why(Web.of(round), 4) == """
    5 "s4" is excluded:
      3 "s2" over 5 "s4" (verdict 1, r0)
        2 "s1" over 3 "s2" (verdict 3, r0)
          1 "s0" over 2 "s1" (verdict 4, r0)
      4 "s3" over 5 "s4" (verdict 2, r0)

    """
  expect why(Web.of(round), 2) == "3 \"s2\" isn't excluded.\n"
}

test "a reconsidered exclusion may stand on other verdicts" {
  before = judged(1, 4, [(0, 2), (1, 2), (1, 3)])
  var after = copy before
  after.withdraw(0)
  expect consequences(Web.of(before), Web.of(after))
    == "  3 \"s2\" is still excluded, by other verdicts.\n"
}
