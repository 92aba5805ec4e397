import ./samples { hold_on, judge, new_round, noon }

test "an account has one name, unless it's the editor's" {
  var round = new_round(1, 0, readers: 2)
  round.join(Reader { name: "r1", account: 1 })
  expect round.join(Reader { name: each("alias", "R1"), account: 1 }) fails :already_joined("r1")
  expect round.join(Reader { name: "r1", account: 7 }) fails :name_taken
  round.join(Reader { name: "by post", account: 0 })
  expect round.readers.size == 3
}

test "a pair is one reader's until the hold lapses, and a late answer is still taken" {
  var round = new_round(1, 2)
  round.hold(hold_on(1, 0, 1), noon)
  later = Hold { ..hold_on(2, 1, 0), until: noon + 2h }
  expect round.hold(later, noon + 59m) fails :held_by_another
  round.hold(later, noon + 1h)
  expect round.answer(Verdict { reader: 1, stronger: 1, weaker: 0 }) == 0
  expect round.holds == [later]
}

test "only the pair that's held can be answered, and only once" {
  var round = new_round(1, 3)
  verdict = Verdict { reader: 1, stronger: 0, weaker: 1 }
  expect round.answer(verdict) fails :not_held
  round.hold(hold_on(1, 0, 1), noon)
  expect round.answer(Verdict { ..verdict, weaker: 2 }) fails :not_held
  expect round.answer(Verdict { ..verdict, reader: 2 }) fails :not_held
  expect round.answer(verdict) == 0
  expect round.answer(verdict) == 0
  expect round.answer(Verdict { reader: 1, stronger: 1, weaker: 0 }) fails :not_held
  expect round.verdicts == [verdict]
}

test "a declaration ends the reader's hold, and voids their verdicts on that story alone" {
  var round = new_round(1, 3)
  judge(edit round, 0, 1, reader: 1)
  judge(edit round, 1, 2, reader: 1)
  judge(edit round, 0, 2, reader: 1)
  judge(edit round, 0, 1, reader: 2)
  round.hold(hold_on(1, 1, 2), noon)

  round.declare(1, 1)
  expect round.holds.is_empty()
  expect round.verdicts.map(verdict => round.is_opinion(verdict)) == [false, false, true, true]
  expect round.hold(hold_on(1, 1, each(0, 2)), noon) fails :connected(1)
  expect round.answer(Verdict { reader: 1, stronger: 1, weaker: 2 }) fails :connected(1)
}

test "a withdrawn story can't be held or judged until it's reinstated" {
  var round = new_round(1, 3)
  judge(edit round, 0, 1, reader: 1)
  other = each(0, 2)
  round.hold(hold_on(1, 1, other), noon)
  round.hold(hold_on(2, 0, 2), noon)

  round.withdraw(1)
  expect round.holds == [hold_on(2, 0, 2)]
  expect round.hold(hold_on(1, 1, other), noon) fails :withdrawn(1)
  expect round.answer(Verdict { reader: 1, stronger: 1, weaker: other }) fails :withdrawn(1)
  expect round.strike(0, 1) fails :withdrawn(1)

  round.reinstate(1)
  judge(edit round, 1, other, reader: 1)
  expect round.verdicts.map(verdict => round.is_opinion(verdict)) == [true, true]
}

test "the quorum can be raised or repeated, as far as the number of readers" {
  var round = new_round(1, 0, readers: 3)
  for quorum in [1, 2, 2, 3] { round.raise_quorum(quorum) }
  expect round.raise_quorum(each(2, 0, -1)) fails :lower_quorum
  expect round.raise_quorum(4) fails :too_few_readers
  expect round.quorum == 3
}

expect Name.of("Zoë O'Neill") is not none
expect Name.of(each("", " ", "a\nb", "\u{1b}[2J")) is none
