// The part of the screen where the drawing can be seen, in CSS pixels.
import ../art/area { Area, anywhere, shortest_shift }
import ../rules/vector { Vector }

// What's moved to fit keeps this far from its neighbors.
pub const elbow_room = 3.0

// It's what's inside the sheet's border, apart from the areas that panels and the like have taken.
pub data Room { border: Area, taken: List<Area> }

pub fn Room.without(self, area: Area) -> Room { Room { ..self, taken: @taken + [area] } }

pub fn Room.is_clear(self, area: Area) -> Bool {
  area.cut_to(@border) == area and not @taken.any(other => other.overlaps(area))
}

// Takes an area if all of it is in the clear, and returns it.
pub fn Room.reserve(edit self, area: Area) -> Area? {
  if not @is_clear(area) { return none }
  @taken.push(area)
  area
}

// The same, but it moves the area as far as it has to. It also keeps off as many of the sights as
// there's room for, and gives up the last of them first.
pub fn Room.reserve_near(edit self, area: Area, sights: [Area]) -> Area? {
  for kept in reverse 0..=sights.size {
    if @shift_to_fit([area], sights: sights[..kept]) is some(shift) {
      return @reserve(area.moved(shift))
    }
  }

  none
}

// The shortest move that would bring all of the areas into the clear together, if any would.
pub fn Room.shift_to_fit(self, areas: [Area], sights: [Area] = []) -> Vector? {
  obstacles = @taken + sights
  var allowed = anywhere
  var blocked = List<Area>()
  for area in areas {
    Area { low, high } = area.grown(elbow_room)
    allowed = allowed.cut_to(Area { low: @border.low - low, high: @border.high - high })
    blocked += obstacles.map(other => Area { low: other.low - high, high: other.high - low })
  }

  shortest_shift(allowed, blocked)
}
