// The part of the screen where the drawing can be seen, in CSS pixels.
import ../rules/vector { Vector }

// What's moved to fit keeps this far from its neighbors.
const elbow_room = 3.0

// An upright box, between its least and its greatest corner.
pub data Area { low: Vector, high: Vector }

const anywhere = Area.around(Vector {}, Vector(F64.infinity(), F64.infinity()))

pub fn Area.around(middle: Vector, half: Vector) -> Area {
  Area { low: middle - half, high: middle + half }
}

pub fn Area.middle(self) -> Vector { @low.toward(@high, 0.5) }

pub fn Area.grown(self, margin: F64) -> Area {
  Area { low: @low - Vector(margin, margin), high: @high + Vector(margin, margin) }
}

pub fn Area.moved(self, shift: Vector) -> Area { Area { low: @low + shift, high: @high + shift } }

pub fn Area.joined(self, other: Area) -> Area {
  Area { low: @low.least(other.low), high: @high.greatest(other.high) }
}

fn Area.cut_to(self, other: Area) -> Area {
  Area { low: @low.greatest(other.low), high: @high.least(other.high) }
}

// Two areas that only touch don't overlap.
pub fn Area.overlaps(self, other: Area) -> Bool {
  @low.x < other.high.x
    and other.low.x < @high.x
    and @low.y < other.high.y
    and other.low.y < @high.y
}

// The shortest move that would take it off all of the others.
pub fn Area.shift_off(self, others: [Area]) -> Vector {
  blocked = others.map(other => Area { low: other.low - @high, high: other.high - @low })
  shortest_shift(anywhere, blocked) else panic("there's room beyond the last of them")
}

// It's what's inside the sheet's border, apart from the areas that panels and the like have taken.
pub data Room {
  screen: Vector,
  border: Area,
  taken: List<Area>,
  footers: List<Area> = [],  // Those of them that are the panels along the bottom.
  remark: Area? = none,      // The one that's only there for a moment after a ring.
  stamp: Area? = none,       // This may lie over a finished sheet, so it isn't taken.
}

pub fn Room.without_remark(self) -> Room {
  Room { ..self, taken: @taken.filter(area => area != @remark), remark: none }
}

pub fn Room.is_clear(self, area: Area) -> Bool {
  area.cut_to(@border) == area and not @taken.any(other => other.overlaps(area))
}

// Takes an area if all of it is in the clear, and returns it.
pub fn Room.reserve(edit self, area: Area) -> Area? {
  if not @is_clear(area) { return none }
  @taken.push(area)
  area
}

// The same, but it moves the area as far as it has to. It also keeps off as many of the sights as
// there's room for, and gives up the last of them first.
pub fn Room.reserve_near(edit self, area: Area, sights: [Area]) -> Area? {
  for kept in reverse 0..=sights.size {
    if @shift_to_fit([area], sights: sights[..kept]) is some(shift) {
      return @reserve(area.moved(shift))
    }
  }

  none
}

// The shortest move that would bring all of the areas into the clear together, if any would.
pub fn Room.shift_to_fit(self, areas: [Area], sights: [Area] = []) -> Vector? {
  obstacles = @taken + sights
  var allowed = anywhere
  var blocked = List<Area>()
  for area in areas {
    Area { low, high } = area.grown(elbow_room)
    allowed = allowed.cut_to(Area { low: @border.low - low, high: @border.high - high })
    blocked += obstacles.map(other => Area { low: other.low - high, high: other.high - low })
  }

  shortest_shift(allowed, blocked)
}

// If the best shift is blocked, this looks on each of the four sides of what blocks it.
fn shortest_shift(allowed: Area, blocked: [Area]) -> Vector? {
  Area { low, high } = allowed
  if low.x > high.x or low.y > high.y { return none }
  best = Vector {}.greatest(low).least(high)
  block =
    blocked.first_where(area => area.overlaps(Area { low: best, high: best })) else return best
  between = allowed.cut_to(block)
  sides = [
    Area { low, high: Vector(block.low.x, high.y) },
    Area { low: Vector(block.high.x, low.y), high },
    Area { low: Vector(between.low.x, low.y), high: Vector(between.high.x, block.low.y) },
    Area { low: Vector(between.low.x, block.high.y), high: Vector(between.high.x, high.y) },
  ]

  sides.filter_map(side => shortest_shift(side, blocked)).min_by(shift => shift.length())
}
