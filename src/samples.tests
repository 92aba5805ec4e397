// Rounds for the other modules' tests.
import ./round { Hold, Places, Reader, ReaderId, Round, Story, StoryId, Verdict, pair_of }

pub const noon = Moment.from_seconds(1_800_000_000)

// Each reader's account is the same as their id.
pub fn new_round(places: Places, stories: Size, readers: Size = 3) -> Round {
  var sample = Round(places, 1h, Reader { name: "r0", account: 0 })
  for id in 1..readers { sample.join(Reader { name: "r{id}", account: id }) }
  for id in 0..stories {
    _ = sample.add_story(Story { title: "s{id}", file: "stories/{id}", digest: "{id}" })
  }

  sample
}

// A hold for the hour after noon.
pub fn hold_on(reader: ReaderId, a: StoryId, b: StoryId) -> Hold {
  Hold { reader, pair: pair_of(a, b), until: noon + 1h }
}

pub fn judge(edit sample: Round, stronger: StoryId, weaker: StoryId, reader: ReaderId = 0) {
  sample.hold(hold_on(reader, stronger, weaker), noon)
  _ = sample.answer(Verdict { reader, stronger, weaker })
}

// A quorum of readers give the same verdict, beginning with this one.
pub fn decide(edit sample: Round, stronger: StoryId, weaker: StoryId, reader: ReaderId = 0) {
  for turn in 0..sample.quorum {
    judge(edit sample, stronger, weaker, (reader + turn) % sample.readers.size)
  }
}

// A round in which the editor has given these verdicts, each as (stronger, weaker).
pub fn judged(places: Places, stories: Size, verdicts: [(StoryId, StoryId)]) -> Round {
  var sample = new_round(places, stories)
  for (stronger, weaker) in verdicts { judge(edit sample, stronger, weaker) }
  sample
}

// These are small, so that generated steps often meet.
pub type FewPlaces = Int where 1 <= it <= 4
pub type SomeStory = Int where 0 <= it < 7
pub type SomeReader = Int where 0 <= it < 3

pub type Step =
  | judge(SomeReader, SomeStory, SomeStory)
  | decide(SomeReader, SomeStory, SomeStory)
  | agree(SomeReader, SomeStory, SomeStory)  // The lower id wins, which makes long chains likelier.
  | respond(SomeReader, u8, agrees: Bool)    // to an earlier verdict, with one on the same pair
  | hold(SomeReader, SomeStory, SomeStory)
  | declare(SomeReader, SomeStory)
  | withdraw(SomeStory)
  | reinstate(SomeStory)
  | strike(SomeReader, u8)

// A round of seven stories after these steps, apart from those that it refuses.
pub fn played(places: Places, steps: [Step], quorum: Int = 1) -> Round {
  var sample = new_round(places, 7)
  sample.raise_quorum(quorum)
  for step in steps {
    play(edit sample, step) catch _ {}
  }

  sample
}

fn play(edit sample: Round, step: Step) {
  match step {
    :judge(reader, a, b) => if a != b { judge(edit sample, a, b, reader) }
    :decide(reader, a, b) => if a != b { decide(edit sample, a, b, reader) }
    :agree(reader, a, b) => if a != b { decide(edit sample, min(a, b), max(a, b), reader) }
    :respond(reader, id, agrees) => if not sample.verdicts.is_empty() {
      Verdict { stronger, weaker, .. } = sample.verdicts[id % sample.verdicts.size]
      (a, b) = if agrees { (stronger, weaker) } else { (weaker, stronger) }
      judge(edit sample, a, b, reader)
    }
    :hold(reader, a, b) => if a != b { sample.hold(hold_on(reader, a, b), noon) }
    :declare(reader, story) => sample.declare(reader, story)
    :withdraw(story) => sample.withdraw(story)
    :reinstate(story) => sample.reinstate(story)
    :strike(reader, id) => if id < sample.verdicts.size { sample.strike(id, reader) }
  }
}
