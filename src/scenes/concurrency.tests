// Commands that run at the same time.
import server/scenarios { check_concurrent }
import ../main { disagree, said, with_inbox, with_round }
import ./sketches { Sketch, circle_of_four, one_opinion }

table Concurrent | arguments: Str {
  answer         | "spring --as Ann prefer 1 2"
  declare        | "spring --as Ann declare 1"
  release        | "spring --as Ann release"
  deal_to_bob    | "spring --as Bob next"
  deal_to_eve    | "spring --as Eve next"
  add            | "spring add in/Elm.pdf"
  withdraw       | "spring withdraw 1"
  quorum         | "spring quorum 2"
  look           | "spring shortlist"
  history        | "spring history 1"
}

test "two commands at once act as if one ran after the other" (
  first: Concurrent,
  second: Concurrent,
) with scenarios {
  with_round(Sketch {}, () => {
    _ = said("--as Ann next")
    check_concurrent(first.arguments, second.arguments)
  })
}

test "of two editors who start a round at once, only one does" with scenarios {
  with_inbox(() => {
    check_concurrent("spring init --editor Eve --places 2", "spring init --editor Fay --places 3")
  })
}

test "two readers can join at once" with scenarios {
  with_round(Sketch {}, () => check_concurrent("spring join Cy", "spring join Di"))
}

test "a command without `--as` takes its turn with the join that makes the account shared"
    with scenarios {
  with_round(Sketch { places: 1, stories: 2, readers: 1 }, () => {
    check_concurrent("spring join Ann", "spring {each("next", "declare 1")}")
  })
}

test "the editor's strike takes its turn with whatever else breaks the circle" with scenarios {
  with_round(Sketch {}, () => {
    disagree()
    other = each("--as Ann strike 2", "--as Ann declare 1", "--as Eve declare 1", "withdraw 2")
    check_concurrent("spring --as Eve strike 1", "spring {other}")
  })
}

test "the editor's strike takes its turn with her declaration in the same tangle" with scenarios {
  with_round(circle_of_four, () => {
    check_concurrent("spring --as Eve strike 3", "spring --as Eve declare 1")
  })
}

test "readers who want the same awaiting pair at once take turns" with scenarios {
  with_round(one_opinion, () => {
    other = each("--as Eve next", "--as Ann strike 1", "--as Ann declare 1", "quorum 3")
    check_concurrent("spring --as Bob next", "spring {other}")
  })
}

test "a late answer counts as an opinion, even at the same time as the holder's" with scenarios {
  with_round(one_opinion, () => {
    _ = said("--as Bob next")
    scenarios.move_clock(72h)
    _ = said("--as Eve next")
    check_concurrent("spring --as Bob prefer 2 1", "spring --as Eve prefer {each("1 2", "2 1")}")
  })
}
