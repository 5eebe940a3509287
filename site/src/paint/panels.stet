// What lies over the drawing in one frame, in CSS pixels, and the room that it leaves.
//
// The lie's call never moves the view. So the words keep off the call while it's being made, but a
// view never sees it, and keeps a place for it before, during and after.
import ../art/area { Area }
import ../rules/vector { Vector }
import ./room { Room }

pub data Panels {
  screen: Vector,
  border: Area,
  footers: List<Area>,  // The handlebars and the title block.
  header: Area,
  tools: Area,
  inset: Area?,      // The detail of the basket, if the screen is large enough.
  remark: Area?,     // What's being said above the bell.
  is_calling: Bool,  // Whether that's the lie's call, and not a ring's remark.
  call_space: Area,  // Where the call goes, whether or not it's being made.
  stamp: Area?,      // This may lie over a finished sheet, so it takes no room.
}

pub fn Panels.room_for_words(self) -> Room { @room_around(@remark) }

pub fn Panels.room_when_quiet(self) -> Room { @room_around(none) }

// The call's place is a band right across the screen, so that the view rises over it and doesn't
// slide off to one side.
pub fn Panels.room_for_stop(self, is_lie_in_earshot: Bool) -> Room {
  band = Area { low: Vector(0, @call_space.low.y), high: Vector(@screen.x, @call_space.high.y) }
  if is_lie_in_earshot { @room_for_view().without(band) } else { @room_for_view() }
}

// The lie can call at any time while the whole sheet is showing.
pub fn Panels.room_for_whole_sheet(self) -> Room { @room_for_view().without(@call_space) }

fn Panels.room_for_view(self) -> Room {
  @room_around(if @is_calling { none } else { @remark })
}

fn Panels.room_around(self, remark: Area?) -> Room {
  taken = @footers + [@header, @tools] + [remark, @inset].filter_map(area => area)
  Room { border: @border, taken }
}
