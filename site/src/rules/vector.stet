// A position or a direction in a plane, with y pointing north on the ground and up on paper.
pub data Vector { x: F64 = 0.0, y: F64 = 0.0 }
pub Vector is vector

pub fn Vector.new(x: F64, y: F64) -> Vector { Vector { x, y } }
pub fn Vector.polar(length: F64, angle: F64) -> Vector { Vector(angle.cos(), angle.sin()) * length }

pub fn Vector.length(self) -> F64 { @dot(self).sqrt() }
pub fn Vector.angle(self) -> F64 { @y.atan2(@x) }
pub fn Vector.dot(self, other: Vector) -> F64 { @x * other.x + @y * other.y }
pub fn Vector.distance_to(self, other: Vector) -> F64 { (other - self).length() }
pub fn Vector.toward(self, other: Vector, share: F64) -> Vector { self + (other - self) * share }
pub fn Vector.turned_left(self) -> Vector { Vector(-@y, @x) }

// These two compare each coordinate by itself.
pub fn Vector.least(self, other: Vector) -> Vector { Vector(min(@x, other.x), min(@y, other.y)) }
pub fn Vector.greatest(self, other: Vector) -> Vector { Vector(max(@x, other.x), max(@y, other.y)) }

pub fn Vector.turned(self, angle: F64) -> Vector {
  self * angle.cos() + @turned_left() * angle.sin()
}

// A vector of zero has no direction, and stays zero.
pub fn Vector.direction(self) -> Vector {
  if @length() == 0.0 { self } else { self / @length() }
}

// The nearest point of the straight line from `start` to `end`.
pub fn Vector.nearest_on_line(self, start: Vector, end: Vector) -> Vector {
  direction = (end - start).direction()
  start + direction * (self - start).dot(direction).clamp(0.0, start.distance_to(end))
}

expect Vector(5, 3).nearest_on_line(Vector(0, 0), Vector(10, 0)) == Vector(5, 0)
expect Vector(13, 4).nearest_on_line(Vector(0, 0), Vector(10, 0)) == Vector(10, 0)
