// Rounds for the other modules' tests.
import ./round { Hold, Places, Reader, ReaderId, Round, Story, StoryId, Verdict, pair_of }

pub const noon = Moment.from_seconds(1_800_000_000)

// Each reader's account is the same as their id.
pub fn new_round(places: Places, stories: Size, readers: Size = 3) -> Round {
  var sample = Round(places, Reader { name: "r0", account: 0 })
  for id in 1..readers { sample.join(Reader { name: "r{id}", account: id }) }
  for id in 0..stories {
    _ = sample.add_story(Story { title: "s{id}", file: "stories/{id}", digest: "{id}" })
  }

  sample
}

// A hold for the hour after noon.
pub fn hold_on(reader: ReaderId, a: StoryId, b: StoryId) -> Hold {
  Hold { reader, pair: pair_of(a, b), until: noon + 1h }
}

pub fn judge(edit sample: Round, stronger: StoryId, weaker: StoryId, reader: ReaderId = 0) {
  sample.hold(hold_on(reader, stronger, weaker), noon)
  _ = sample.answer(Verdict { reader, stronger, weaker })
}
