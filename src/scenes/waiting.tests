// `next --wait` and `circles --wait`.
import server/scenarios { start_command }
import ../main { disagree, expect_failure, run_all, said, who_are_you, with_round }
import ./sketches { Sketch, one_opinion, one_pair }

test "a waiting reader gets a pair as soon as it's released or lapses" with scenarios {
  with_round(one_pair, () => {
    _ = said("--as Ann next")
    expect_failure("--as Eve next", 3, "no pair for now: other readers hold the ones that are left")
    waiter = start_command("spring --as Eve next --wait")
    scenarios.wait(24m)
    expect waiter.exit_code() is none
    if each(true, false) { _ = said("--as Ann release") } else { scenarios.wait(1m) }
    expect waiter.wait_for_exit(2s) == 0
    expect waiter.stdout().contains("`prefer 1 2`")
  })
}

test "a waiting reader is let go when the shortlist is settled" with scenarios {
  with_round(one_pair, () => {
    _ = said("--as Ann next")
    waiter = start_command("spring --as Eve next --wait")
    scenarios.wait(1m)
    _ = said("--as Ann prefer 1 2")
    expect waiter.wait_for_exit(2s) == 3
  })
}

test "a reader who waits on another's opinion is let go when it settles the shortlist"
    with scenarios {
  with_round(one_opinion, () => {
    waiter = start_command("spring --as Ann next --wait")
    run_all(["--as Bob next", "--as Bob prefer 2 1", "--as Eve next"])
    scenarios.wait(1m)
    expect waiter.exit_code() is none
    _ = said("--as Eve prefer 1 2")
    expect waiter.wait_for_exit(2s) == 3
  })
}

test "a reader who waits without `--as` is asked who she is once her account is shared"
    with scenarios {
  with_round(Sketch { places: 1, stories: 2, readers: 1 }, () => {
    _ = said("declare 1")
    waiter = start_command("spring next --wait")
    scenarios.wait(1m)
    _ = said("join Ann")
    expect waiter.wait_for_exit(2s) == 1
    expect waiter.stderr() == "twostories: {who_are_you}\n"
  })
}

test "a waiting editor hears of a circle as it closes" with scenarios {
  with_round(Sketch {}, () => {
    waiter = start_command("spring circles --wait")
    scenarios.wait(1m)
    disagree()
    expect waiter.wait_for_exit(2s) == 0
    expect waiter.stdout() == said("circles")
  })
}
