// A marvel is built like a page of a pop-up book, from flat pieces that stand up on the paper. Its
// coordinates are percentages of its plot's radius, so a piece keeps its place as the story grows.
import math { pi }
import ../rules/vector { Vector }
import ./frame { Frame, to_paper }
import ./sketch { Sketch }

// The last two turn a piece about a hub that's above its foot, either upright or lying flat.
pub type Motion = still | bob | sway | sail | spin(hub: F64) | sweep(hub: F64)

pub data Piece {
  sketch: Sketch,
  foot: Vector = Vector {},
  scale: F64 = 1.0,  // If it's negative, the piece faces the other way.
  motion: Motion = :still,
  is_behind: Bool = false,  // Whether the marvel itself stands in front of it.
}

pub fn piece(
  take sketch: Sketch,
  x: F64,
  y: F64,
  scale: F64,
  motion: Motion = :still,
  is_behind: Bool = false,
) -> Piece {
  Piece { sketch, foot: Vector(x, y), scale, motion, is_behind }
}

// Each place is an x, a y and a scale.
pub fn several(sketch: Sketch, places: [(F64, F64, F64)], motion: Motion = :still) -> List<Piece> {
  places.map(((x, y, scale)) => piece(sketch, x, y, scale, motion: motion))
}

// How one of a story's details is drawn. Its label points to its first piece.
pub data Feature {
  label: Text,
  pieces: List<Piece>,
  is_attached: Bool,  // Whether it has to grow just as fast as the marvel, as a hat does.
}

pub fn feature(label: Str, take pieces: List<Piece>) -> Feature {
  Feature { label, pieces, is_attached: false }
}

pub fn attachment(label: Str, take pieces: List<Piece>) -> Feature {
  Feature { label, pieces, is_attached: true }
}

pub fn Piece.frame_at(self, seconds: F64) -> Frame {
  // Pieces in different places move out of step with each other.
  time = seconds + @foot.x + @foot.y
  rest = Frame { origin: @foot, right: Vector(@scale, 0), up: Vector(0, @scale.abs()) }
  movement(@motion, time).within(rest)
}

fn movement(motion: Motion, time: F64) -> Frame {
  match motion {
    :still => Frame {}
    :bob => Frame { ..turned(0.035 * (1.3 * time).sin()), origin: Vector(0, 1.5 * time.sin()) }
    :sway => Frame { up: Vector(0.06 * time.sin(), 1.0 + 0.03 * (1.7 * time).sin()) }
    :sail => Frame { ..turned(0.015 * time.sin()), origin: Vector(20.0 * (0.3 * time).sin(), 0) }
    :spin(hub) => Frame { ..turned(-1.5 * time), origin: Vector(0, hub) }
    :sweep(hub) => Frame {
      origin: Vector(0, hub),
      right: to_paper(Vector.polar(1.0, time)),
      up: to_paper(Vector.polar(1.0, time + pi / 2.0)),
    }
  }
}

pub fn turned(angle: F64) -> Frame {
  Frame { right: Vector.polar(1.0, angle), up: Vector.polar(1.0, angle).turned_left() }
}
