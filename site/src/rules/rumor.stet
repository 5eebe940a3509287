// A rumor is one small truth, and the tellings that grew from it.
import ../stories/goose
import ../stories/molehill
import ../stories/puddle

pub const last_stage = 4

// How many times the story has been passed on. Stage 0 is the truth.
pub type Stage = Int where 0 <= it <= last_stage

// Something that a teller adds, such as a ferry, and that everyone after them repeats.
pub type Detail = puddle(puddle.Detail) | molehill(molehill.Detail) | goose(goose.Detail)

// A story is a list of these, written as an outline: each telling was heard from the nearest one
// above it that's a stage earlier.
pub data Telling {
  stage: Stage,
  adds: Detail,
  title: Text,
  hearsay: Text,
  teller: Text,
  note: Text,  // What's written on the drawing once this has been corrected.
}

pub table Rumor | truth: Str               | is_tall: Bool {
  puddle        | "a puddle"               | false
  molehill      | "a molehill"             | true
  goose         | "a slightly large goose" | true
}

pub fn Rumor.story(self) -> List<Telling> {
  match self {
    :puddle => puddle.story
    :molehill => molehill.story
    :goose => goose.story
  }
}

// What the lie calls out, beside a marvel of that stage or at the bakery.
pub fn Rumor.call_at(self, stage: Stage) -> Text {
  match self {
    :puddle => puddle.calls[stage]
    :molehill => molehill.calls[stage]
    :goose => goose.calls[stage]
  }
}

// About how large the thing is said to be at each stage, in centimeters.
pub fn Rumor.size_at(self, stage: Stage) -> Int {
  sizes = match self {
    :puddle => [60, 1_400, 90_000, 2_400_000, 41_000_000]
    :molehill => [12, 420, 16_000, 310_000, 2_600_000]
    :goose => [91, 260, 1_400, 16_000, 320_000]
  }

  sizes[stage]
}
