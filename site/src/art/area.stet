// Boxes on the paper or the screen.
import ../rules/vector { Vector }
import ./frame { Frame }

// An upright box, between its least and its greatest corner.
pub data Area { low: Vector, high: Vector }

pub const anywhere = Area.around(Vector {}, Vector(F64.infinity(), F64.infinity()))

pub fn Area.around(middle: Vector, half: Vector) -> Area {
  Area { low: middle - half, high: middle + half }
}

pub fn Area.enclosing(points: [Vector]) -> Area {
  var area = Area { low: points[0], high: points[0] }
  for point in points { area = area.joined(Area { low: point, high: point }) }

  area
}

pub fn Area.corners(self) -> List<Vector> {
  [@low, Vector(@high.x, @low.y), @high, Vector(@low.x, @high.y)]
}

// Where it ends up, if it's drawn in a frame that's upright.
pub fn Area.within(self, frame: Frame) -> Area {
  Area.enclosing([frame.locate(@low), frame.locate(@high)])
}

pub fn Area.middle(self) -> Vector { @low.toward(@high, 0.5) }

pub fn Area.surface(self) -> F64 { (@high.x - @low.x) * (@high.y - @low.y) }

pub fn Area.grown(self, margin: F64) -> Area {
  Area { low: @low - Vector(margin, margin), high: @high + Vector(margin, margin) }
}

pub fn Area.moved(self, shift: Vector) -> Area { Area { low: @low + shift, high: @high + shift } }

pub fn Area.joined(self, other: Area) -> Area {
  Area { low: @low.least(other.low), high: @high.greatest(other.high) }
}

pub fn Area.cut_to(self, other: Area) -> Area {
  Area { low: @low.greatest(other.low), high: @high.least(other.high) }
}

// Two areas that only touch don't overlap.
pub fn Area.overlaps(self, other: Area) -> Bool {
  @low.x < other.high.x
    and other.low.x < @high.x
    and @low.y < other.high.y
    and other.low.y < @high.y
}

// The shortest move that would take it off all of the others.
pub fn Area.shift_off(self, others: [Area]) -> Vector {
  blocked = others.map(other => Area { low: other.low - @high, high: other.high - @low })
  shortest_shift(anywhere, blocked) else panic("there's room beyond the last of them")
}

// If the best shift is blocked, this looks on each of the four sides of what blocks it.
pub fn shortest_shift(allowed: Area, blocked: [Area]) -> Vector? {
  Area { low, high } = allowed
  if low.x > high.x or low.y > high.y { return none }
  best = Vector {}.greatest(low).least(high)
  block =
    blocked.first_where(area => area.overlaps(Area { low: best, high: best })) else return best
  between = allowed.cut_to(block)
  sides = [
    Area { low, high: Vector(block.low.x, high.y) },
    Area { low: Vector(block.high.x, low.y), high },
    Area { low: Vector(between.low.x, low.y), high: Vector(between.high.x, block.low.y) },
    Area { low: Vector(between.low.x, block.high.y), high: Vector(between.high.x, high.y) },
  ]

  sides.filter_map(side => shortest_shift(side, blocked)).min_by(shift => shift.length())
}
