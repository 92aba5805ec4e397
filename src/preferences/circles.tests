import ../model
import ../samples { FewPlaces, Step, played }

test "the circles close, and have just the verdicts that are on one" (steps: List<Step>) {
  round = played(1, steps, each(1..=3))
  web = Web.of(round)
  var shown = Set<VerdictId>()
  for circle in web.circles() {
    expect not shown.has(circle[0])
    shown.extend(circle.flat_map(id => web.tally.in_favor(id)))
    for at, id in circle {
      expect round.verdicts[id].weaker == round.verdicts[circle[(at + 1) % circle.size]].stronger
    }
  }

  (counted, sound) = (model.counted_verdicts(round), model.sound_verdicts(round))
  for id, verdict in round.verdicts {
    expect shown.has(id) == (counted.has(verdict) and not sound.has(verdict))
  }
}

test "breaking a circle never lifts an exclusion" (places: FewPlaces, steps: List<Step>) {
  round = played(places, steps)
  contenders = Web.of(round).contenders()
  for id in Web.of(round).circles().flat_map(circle => circle) {
    var after = copy round
    after.strike(id, round.verdicts[id].reader)
    expect Web.of(after).contenders().all(story => contenders.has(story))
  }
}
