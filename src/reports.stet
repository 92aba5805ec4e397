// Puts a round into words.
import ./round { Round, StoryId }

pub fn story_label(round: Round, story: StoryId) -> Text {
  "{story + 1} \"{round.stories[story].title}\""
}
