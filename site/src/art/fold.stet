// How a marvel folds down to actual size. Its pieces tip over one by one, and then the paper under
// them is pleated, across and down and across and down.
import math { pi }
import ../rules/vector { Vector }
import ./frame { Frame, to_paper }
import ./sketch { Sketch, polygon, shaded, solid }

pub const fold_seconds = 2.4
const pleating_starts = 0.9
const pleat_seconds = (fold_seconds - pleating_starts) / 4.0

pub data Fold {
  elapsed: F64,
  final_scale: F64,  // The truth's size, as a share of the marvel's.
}

// Goes smoothly from 0 to 1 as `time` goes from `start` to `start + length`.
pub fn ease(time: F64, start: F64, length: F64) -> F64 {
  share = ((time - start) / length).clamp(0.0, 1.0)
  share * share * (3.0 - 2.0 * share)
}

// `order` is 0 for the piece that falls first, and 1 for the last.
pub fn Fold.hinge(self, order: F64) -> Frame {
  angle = ease(@elapsed, 0.1 + 0.4 * order, 0.5) * pi / 2.0
  Frame { up: to_paper(Vector(0.35, 0.4) * angle.sin(), height: angle.cos()) }
}

fn Fold.pleat(self, index: Int) -> F64 {
  ease(@elapsed, pleating_starts + pleat_seconds * F64(index), pleat_seconds)
}

pub fn Fold.paper(self) -> Frame {
  across = @final_scale.pow((@pleat(0) + @pleat(2)) / 2.0)
  down = @final_scale.pow((@pleat(1) + @pleat(3)) / 2.0)
  Frame { right: Vector(across, 0), up: Vector(0, down) }
}

// The concertina that's closing just now, to be drawn in the paper's frame.
pub fn Fold.pleats(self) -> Sketch {
  index = ((@elapsed - pleating_starts) / pleat_seconds).to_int_clamped(0, 3)
  rise = 24.0 * (pi * @pleat(index)).sin()
  turn = -pi / 2.0 * F64(index % 2)

  var panels: Sketch = []
  for i in 0..6 {
    (near, far) = (crease(i, rise, turn), crease(i + 1, rise, turn))
    panel = polygon([near.0, near.1, far.1, far.0])
    panels += if i % 2 == 0 { solid(panel) } else { shaded(panel) }
  }

  panels
}

fn crease(index: Int, rise: F64, turn: F64) -> (Vector, Vector) {
  (x, height) = (100.0 * (F64(index) / 3.0 - 1.0), rise * F64(index % 2))
  (
    to_paper(Vector(x, -100).turned(turn), height: height),
    to_paper(Vector(x, 100).turned(turn), height: height),
  )
}

test "a fold starts upright at full size, never grows, and ends at the truth's size" {
  start = Fold { elapsed: 0.0, final_scale: 0.1 }
  expect start.paper() == Frame {} and start.hinge(0) == Frame {}

  var size = Vector(1, 1)
  for step in 0..=48 {
    next = Fold { ..start, elapsed: 0.05 * F64(step) }.paper().locate(Vector(1, 1))
    expect next.x <= size.x and next.y <= size.y
    size = next
  }

  expect size.distance_to(Vector(0.1, 0.1)) < 0.0001
}
