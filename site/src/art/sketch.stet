// A sketch is a list of SVG paths, with y pointing up, that are inked in order. Join two with `+`.
import ../rules/vector { Vector }
import ./frame { Frame, tilt }

pub type Ink =
  | solid   // An outline that hides whatever is behind it.
  | shaded  // The same, for a face that catches the light.
  | facet   // The same as solid, with a fine outline.
  | white
  | wash  // A pale tint with no outline, for water and light.
  | line
  | fine
  | dashed

pub data Stroke { ink: Ink, path: Text, frame: Frame = Frame {} }
pub type Sketch = List<Stroke>

pub fn solid(path: Str) -> Sketch { [Stroke { ink: :solid, path }] }
pub fn shaded(path: Str) -> Sketch { [Stroke { ink: :shaded, path }] }
pub fn facet(path: Str) -> Sketch { [Stroke { ink: :facet, path }] }
pub fn white(path: Str) -> Sketch { [Stroke { ink: :white, path }] }
pub fn wash(path: Str) -> Sketch { [Stroke { ink: :wash, path }] }
pub fn line(path: Str) -> Sketch { [Stroke { ink: :line, path }] }
pub fn fine(path: Str) -> Sketch { [Stroke { ink: :fine, path }] }
pub fn dashed(path: Str) -> Sketch { [Stroke { ink: :dashed, path }] }

pub fn framed(sketch: Sketch, frame: Frame) -> Sketch {
  sketch.map(stroke => Stroke { ..stroke, frame: stroke.frame.within(frame) })
}

// A negative scale turns it to face the other way.
pub fn placed(sketch: Sketch, x: F64, y: F64, scale: F64) -> Sketch {
  framed(sketch, Frame {
    origin: Vector(x, y),
    right: Vector(scale, 0),
    up: Vector(0, scale.abs()),
  })
}

pub fn through(points: [Vector]) -> Text {
  "M" + points.map(point => "{point.x} {point.y}").join("L")
}

pub fn polygon(points: [Vector]) -> Text { through(points) + "Z" }

pub fn ellipse(x: F64, y: F64, across: F64, up: F64) -> Text {
  "M{x - across} {y}a{across} {up} 0 1 0 {2.0 * across} 0a{across} {up} 0 1 0 {-2.0 * across} 0Z"
}

pub fn circle(x: F64, y: F64, radius: F64) -> Text { ellipse(x, y, radius, radius) }

// A circle that's lying flat.
pub fn disc(x: F64, y: F64, radius: F64) -> Text { ellipse(x, y, radius, radius * tilt) }

// Joins the paths for 0.0, 1.0 and so on.
pub fn repeated(count: Size, path: fn(F64) -> Text) -> Text {
  List.filled_by(count, i => path(F64(i))).join("")
}
