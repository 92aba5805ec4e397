// Reading round.json, as older versions saved it and when it has been damaged.
import json
import server/scenarios { read_file, run_command }
import ../main { run_all, said, with_round, with_round_file }
import ../round { Round }
import ./sketches { Sketch, holding, prefers }

// The program saved this, and it has every part of the format. Only the digests were shortened.
const saved_round = `{"places":1,"lease":0.000001,"stories":[`
  + `{"title":"Ash","file":"stories/1.txt","digest":"5315","is_withdrawn":false},`
  + `{"title":"Birch","file":"stories/2.txt","digest":"99aa","is_withdrawn":false},`
  + `{"title":"Cedar","file":"stories/3.txt","digest":"4712","is_withdrawn":false},`
  + `{"title":"Damson","file":"stories/4.txt","digest":"dcd3","is_withdrawn":true}],`
  + `"readers":[{"name":"Eve","account":0},{"name":"Ann","account":0},{"name":"Bo","account":0}],`
  + `"connections":[{"reader":2,"story":2}],`
  + `"holds":[{"reader":1,"pair":{"first":0,"second":2},"until":"2027-01-09T08:31:12.217083Z"}],`
  + `"verdicts":[{"reader":1,"stronger":0,"weaker":1},`
  + `{"reader":2,"stronger":1,"weaker":0,"struck_by":0}]}`

// This was saved before there were quorums. Ann and Bob disagree on the pair that Eve holds.
pub const round_before_quorums = `{"places":1,"lease":259200,"stories":[`
  + `{"title":"Ash","file":"stories/1.txt","digest":"5315","is_withdrawn":false},`
  + `{"title":"Birch","file":"stories/2.txt","digest":"99aa","is_withdrawn":false},`
  + `{"title":"Cedar","file":"stories/3.txt","digest":"4712","is_withdrawn":false}],`
  + `"readers":[{"name":"Eve","account":0},{"name":"Ann","account":0},{"name":"Bob","account":0}],`
  + `"connections":[],`
  + `"holds":[{"reader":0,"pair":{"first":0,"second":1},"until":"2099-01-01T00:00:00Z"}],`
  + `"verdicts":[{"reader":1,"stronger":1,"weaker":0},{"reader":2,"stronger":0,"weaker":1},`
  + `{"reader":1,"stronger":2,"weaker":1}]}`

// `stet test --thorough` also runs this on damaged copies of the file.
test "a round that was saved earlier can be read to its end" with scenarios {
  with_round_file(saved_round, () => {
    expect said("shortlist").starts_with("Still in contention: 2 stories for 1 place\n")
    expect said("--as Ann next").contains("`prefer 1 3`")
    run_all(["--as Ann prefer 3 1", "reinstate 4", "withdraw 4"])
    expect said("shortlist") == """
      The shortlist is settled: 1 story for 1 place
        3 "Cedar"

      1 "Ash" is excluded:
        3 "Cedar" over 1 "Ash" (verdict 3, Ann)

      2 "Birch" is excluded:
        1 "Ash" over 2 "Birch" (verdict 1, Ann)

      """
  })
}

fn expect_damaged(arguments: Str) {
  damaged = read_file("spring/round.json")
  ended = run_command("spring {arguments}")
  expect (ended.exit_code, ended.stdout) == (2, "")
  expect ended.stderr.contains("the round's file is damaged")
  expect read_file("spring/round.json") == damaged
}

test "a damaged round is reported, and isn't written over" with scenarios {
  unclosed = Sketch {}.round_file().replace("[]}", "[}")
  with_fifth_story = Sketch { stories: 4, verdicts: [prefers(:eve, 1, 5)] }.round_file()
  with_round_file(each(unclosed, with_fifth_story), () => expect_damaged("join Cy"))
}

test "a saved round in which a verdict was struck by no reader counts as damaged" with scenarios {
  with_round(Sketch { readers: 3, verdicts: [prefers(:ann, 2, 1, struck_by: :cy)] }, () => {
    expect_damaged(each("history 1", "shortlist", "join Cy"))
  })
}

test "a saved round in which a withdrawn story is held counts as damaged" with scenarios {
  with_round(Sketch { withdrawn: [each(1, 2)], holds: [holding(:ann, 1, 2)] }, () => {
    expect_damaged("--as Ann prefer 1 2")
  })
}

const every_command: List<Text> = [
  "init --editor Eve --places 1",
  "add spring/round.json",
  "join Cy",
  "--as Ann declare 1",
  "--as Ann next",
  "--as Ann next --wait",
  "--as Ann prefer 1 3",
  "--as Ann release",
  "stories",
  "shortlist",
  "why 1",
  "history 1",
  "withdraw 1",
  "reinstate 4",
  "quorum 2",
  "circles",
  "circles --wait",
  "--as Ann strike 1",
]

// Any number that isn't listed as something else is taken for an id, so a new field is tried too.
test "every command refuses a saved round in which any id stands for nothing" with scenarios {
  round = json.decode_saved<Round>(saved_round)
  pieces = json.encode(round).split_text(`":`).map(piece => "{piece}")
  at = each(1..pieces.size)
  field = try pieces[at - 1].cut_last('"').1
  digits = pieces[at].bytes.find_where(byte => not byte.is_digit()) else pieces[at].size
  if digits == 0 or ["places", "lease", "quorum", "account"].has(field) { return }

  is_story = ["story", "first", "second", "stronger", "weaker"].has(field)
  id = each(-1, if is_story { round.stories.size } else { round.readers.size })
  var damaged = copy pieces
  damaged[at] = "{id}{pieces[at][digits..]}"
  with_round_file(damaged.join(`":`), () => {
    for arguments in every_command { expect_damaged(arguments) }
  })
}
