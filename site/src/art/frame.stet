// The town is drawn in parallel projection. A point on the ground has one place on the paper, and
// height goes straight up from there.
import ../rules/vector { Vector }

// How much the ground is foreshortened from south to north.
pub const tilt = 0.58

pub fn to_paper(ground: Vector, height: F64 = 0.0) -> Vector {
  Vector(ground.x, ground.y * tilt + height)
}

pub fn to_ground(paper: Vector) -> Vector { Vector(paper.x, paper.y / tilt) }

// Where a drawing goes: the place of its origin, and what becomes of each of its axes.
pub data Frame {
  origin: Vector = Vector {},
  right: Vector = Vector { x: 1.0 },
  up: Vector = Vector { y: 1.0 },
}

pub fn Frame.at(origin: Vector, scale: F64 = 1.0) -> Frame {
  Frame { origin, right: Vector(scale, 0), up: Vector(0, scale) }
}

pub fn Frame.locate(self, point: Vector) -> Vector { @origin + @stretch(point) }
pub fn Frame.stretch(self, offset: Vector) -> Vector { @right * offset.x + @up * offset.y }

pub fn Frame.within(self, outer: Frame) -> Frame {
  Frame { origin: outer.locate(@origin), right: outer.stretch(@right), up: outer.stretch(@up) }
}

expect Frame.at(Vector(1, 2), scale: 2.0)
    .within(Frame.at(Vector(10, 0), scale: 3.0))
    .locate(Vector(1, 1))
  == Vector(19, 12)
