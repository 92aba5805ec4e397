// Kills, power cuts and failing disks. adding.tests also draws batches that a failing disk cuts
// short.
import io
import server/scenarios { check_all_or_nothing, read_file, write_file }
import ../main { disagree, said, with_inbox, with_round }
import ./sketches { Sketch, text_of }

test "a round is started whole or not at all" with scenarios {
  with_inbox(() => check_all_or_nothing("spring init --editor Eve --places 2"))
}

test "whatever fails, a story is added with its manuscript or not at all" with scenarios {
  with_round(Sketch {}, () => check_all_or_nothing("spring add in/Elm.pdf", reads: [
    "spring stories",
  ]))
}

test "whatever fails, a copy that was on the shelf already is kept, and serves" with scenarios {
  with_round(Sketch {}, () => {
    write_file("spring/stories/5.txt", "f")
    check_all_or_nothing("spring add spring/stories/5.txt in/Elm.pdf", reads: ["spring stories"])
  })
}

test "a copy that hadn't reached the disk survives a power cut once it serves" with scenarios {
  with_round(Sketch {}, () => {
    machine = scenarios.main_host()
    machine.run_function(() => io.save("spring/stories/5.pdf", text_of(5), durable: false) catch e {
      panic("the disk works")
    })

    expect said("add in/Elm.pdf") == "Added 5 \"Elm\"\n"
    machine.edit_disk(disk => disk.restart(each(0..10)))
    expect read_file("spring/stories/5.pdf") == text_of(5)
  })
}

test "whatever fails, a verdict or a declaration is kept once it's acknowledged" with scenarios {
  with_round(Sketch {}, () => {
    _ = said("--as Ann next")
    check_all_or_nothing("spring --as Ann {each("prefer 1 2", "declare 1")}")
  })
}

test "whatever fails, a strike or a withdrawal is kept once it's acknowledged" with scenarios {
  with_round(Sketch {}, () => {
    disagree()
    check_all_or_nothing("spring {each("--as Eve strike 1", "withdraw 1")}")
  })
}

test "whatever fails, a quorum is kept once it's acknowledged" with scenarios {
  with_round(Sketch {}, () => check_all_or_nothing("spring quorum 2"))
}
