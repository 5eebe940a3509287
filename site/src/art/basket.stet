// The bicycle's basket, with the truth in it. It's about 100 across, and stands on the origin.
import ../rules/rumor { Rumor }
import ./bird { standing_goose }
import ./boats { leaf }
import ./mountain { mountain }
import ./sketch { Sketch, ellipse, fine, placed, repeated, shaded, solid, white }

pub fn basket(rumor: Rumor) -> Sketch {
  wicker = repeated(
    7,
    i => "M{13.0 * i - 39.0} {44.0 + 0.6 * (i - 3.0).powi(2)}L{10.0 * i - 30.0} 2",
  ) + "M-46 42Q0 16 46 42M-42 24Q0 2 42 24"

  solid(ellipse(0, 60, 50, 16))
    + contents(rumor)
    + solid("M-50 60A50 16 0 0 1 50 60L38 6Q0 -8 -38 6Z")
    + fine(wicker)
}

fn contents(rumor: Rumor) -> Sketch {
  match rumor {
    :puddle => shaded(ellipse(0, 56, 44, 13))
      + placed(leaf(), 0, 56, 0.45)
      + white("M8 -8q-8 14 0 14t0 -14z")
    :molehill => placed(mountain(0), 0, 46, 0.6)
    :goose => placed(standing_goose(0), 0, 18, 0.8)
  }
}
