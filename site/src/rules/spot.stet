// Where a bicycle is standing and which way it faces, in a form that's short enough for an address.
// It names no corner, since those are numbered by the order of a tab's corrections.
import ./vector { Vector }

pub type Degrees = Int where 0 <= it < 360

pub data Spot { x: Int, y: Int, degrees: Degrees }

// Rounding moves a point by less than this.
pub const rounding = 0.75

pub fn Spot.new(position: Vector, heading: Vector) -> Spot {
  degrees = rounded(heading.angle().to_degrees()).floor_mod(360)
  Spot { x: rounded(position.x), y: rounded(position.y), degrees }
}

fn rounded(number: F64) -> Int { number.round().to_int() else panic("a town is finite") }

pub fn Spot.position(self) -> Vector { Vector(F64(@x), F64(@y)) }
pub fn Spot.heading(self) -> Vector { Vector.polar(1.0, F64(@degrees).to_radians()) }

pub fn Spot.written(self) -> Text { "{@x}_{@y}_{@degrees}" }

pub fn Spot.parse(text: Str) -> Spot? {
  (x, some(rest)) = text.cut('_') else return none
  (y, some(degrees)) = rest.cut('_') else return none
  Spot { x: try x.to_int(), y: try y.to_int(), degrees: try Degrees.of(try degrees.to_int()) }
}

pub proof fn reads_back(spot: Spot) {
  claim Spot.parse(spot.written()) == spot

  // No number has an underscore in it, so the text is cut where it was joined.
  prove spot.written().cut('_') == ("{spot.x}", some("{spot.y}_{spot.degrees}"))
  prove "{spot.y}_{spot.degrees}".cut('_') == ("{spot.y}", some("{spot.degrees}"))
}

expect Spot(Vector(-1233.6, 567.2), Vector(0, -2)).written() == "-1234_567_270"
expect Spot(Vector(0, 0), Vector(1, -0.001)).degrees == 0
expect Spot.parse("") is none

test "anything but two whole numbers and an angle can't be read" {
  texts = "?? 1_2 1_2_ 1_2_3_4 1_2_360 1_2_-1 1.5_2_3 NaN_0_0 9999999999999999999_0_0"
  for text in texts.split(' ') { expect Spot.parse(text) is none }
}
