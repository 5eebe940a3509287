// Which part of the sheet is on the screen.
import ../art/area { Area }
import ../art/frame { Frame, tilt, to_ground, to_paper }
import ../rules/plot { Plot, road_width, verge }
import ../rules/ride { Ride, grandeur_at }
import ../rules/spread { truth }
import ../rules/town { Town }
import ../rules/vector { Vector }
import ./liar { liar_area, usual_liar_area }
import ./panels { Panels }
import ./room { Room }

pub data Camera {
  focus: Vector,  // The point on the paper that's in the middle of the screen.
  zoom: F64,
  screen: Vector,  // The screen's size, in CSS pixels.
}

// Looks between the bicycle and the marvel that it's beside, from far enough off to show both.
pub fn Camera.following(ride: Ride, screen: Vector, magnification: F64) -> Camera {
  position = ride.position()

  // A small screen has to draw back for a sea, but can stay closer in the middle of town.
  fit = min(screen.x, screen.y) / 760.0
  room = max(fit, 0.8 / grandeur_at(position).sqrt())
  is_tall = ride.town.spread.rumor.is_tall
  zoom = (if is_tall { 1.9 } else { 2.2 }) * room * magnification / grandeur_at(position)

  plot = ride.town.plots[ride.here()]
  closeness = (1.3 - plot.gap_to(position) / ride.bell_reach()).clamp(0.0, 1.0)
  marvel = to_paper(plot.center, height: plot.radius * if is_tall { 0.6 } else { 0.2 })
  lean = (marvel - to_paper(position)) * (0.8 * closeness)
  limit = screen * (0.29 / zoom)
  focus =
    to_paper(position) + Vector(lean.x.clamp(-limit.x, limit.x), lean.y.clamp(-limit.y, limit.y))
  Camera { focus, zoom, screen }
}

// Lifts a point on the ground clear of the panels along the bottom of the screen, though never past
// the screen's middle.
pub fn Camera.keeping_above(self, footers: [Area], ground: Vector) -> Camera {
  pixel = @pixel_of(ground)
  var lift = 0.0
  for panel in footers {
    if panel.low.x - 24.0 < pixel.x < panel.high.x + 24.0 {
      lift = max(lift, pixel.y - max(panel.low.y - 12.0, @screen.y / 2.0))
    }
  }

  Camera { ..self, focus: @focus - Vector(0, lift / @zoom) }
}

// Shows the whole town, with every marvel in the clear, and the lie too, wherever it waits.
pub fn Camera.over(town: Town, panels: Panels) -> Camera {
  room = panels.room_for_whole_sheet()
  camera = Camera.fitting(town, panels.screen, room)

  // A finished sheet has the lie at its bakery, and moves aside if the stamp would hide that.
  if panels.stamp is some(stamp) and stamp.overlaps(liar_area(camera, town, truth)) {
    return Camera.fitting(town, panels.screen, room.without(stamp))
  }

  camera
}

fn Camera.fitting(town: Town, screen: Vector, room: Room) -> Camera {
  var paper = Area.around(Vector {}, Vector {})
  extents = town.plots.map(plot => extent_of(plot, town.spread.rumor.is_tall))
  for extent in extents { paper = paper.joined(extent) }

  size = paper.high - paper.low
  zoom = 0.94 * min(screen.x / size.x, screen.y / size.y)
  Camera { focus: paper.middle(), zoom, screen }.making_room(
    room,
    camera => town.plot_indexes()
      .map(i => camera.pixels_of(extents[i]).joined(usual_liar_area(camera, town, i))),
  )
}

// The paper that a marvel takes up, with its top and its ring road.
fn extent_of(plot: Plot, is_tall: Bool) -> Area {
  ring = plot.radius + verge + road_width / 2.0
  across = max(ring, 1.3 * plot.radius)
  height = max(tilt * ring, plot.radius * if is_tall { 1.5 } else { 1.0 })
  foot = to_paper(plot.center)
  Area { low: foot - Vector(across, tilt * ring), high: foot + Vector(across, height) }
}

fn Camera.pixels_of(self, paper: Area) -> Area { paper.within(@frame()) }

// Draws back and moves aside, no more than it must, until everything that's wanted is in the clear.
// If the panels leave too little room for that, it stays as it is.
pub fn Camera.making_room(self, room: Room, wanted: fn(Camera) -> List<Area>) -> Camera {
  for step in 0..50 {
    camera = Camera { ..self, zoom: @zoom * 0.96.pow(F64(step)) }
    shift = room.shift_to_fit(wanted(camera)) else continue
    return Camera { ..camera, focus: @focus + Vector(-shift.x, shift.y) / camera.zoom }
  }

  self
}

// Zooms about a point on the ground, which keeps its place on the screen.
pub fn Camera.magnified(self, factor: F64, ground: Vector) -> Camera {
  Camera { ..self, focus: to_paper(ground).toward(@focus, 1.0 / factor), zoom: @zoom * factor }
}

pub fn Camera.eased_toward(self, target: Camera, seconds: F64) -> Camera {
  share = 1.0 - (-4.0 * seconds).exp()

  // Easing the width of the view, and not the zoom, keeps what's in both views on the screen.
  zoom = 1.0 / ((1.0 - share) / @zoom + share / target.zoom)
  Camera { focus: @focus.toward(target.focus, share), zoom, screen: target.screen }
}

// Takes points on the paper to pixels.
pub fn Camera.frame(self) -> Frame {
  origin = @screen / 2.0 + Vector(-@focus.x, @focus.y) * @zoom
  Frame { origin, right: Vector(@zoom, 0), up: Vector(0, -@zoom) }
}

pub fn Camera.pixel_of(self, ground: Vector) -> Vector { @frame().locate(to_paper(ground)) }

pub fn Camera.ground_at(self, pixel: Vector) -> Vector {
  offset = (pixel - @screen / 2.0) / @zoom
  to_ground(@focus + Vector(offset.x, -offset.y))
}

// Whether anything within `reach` of a point on the ground could be on the screen.
pub fn Camera.can_see(self, ground: Vector, reach: F64) -> Bool {
  offset = to_paper(ground) - @focus
  half = @screen / (2.0 * @zoom)
  offset.x.abs() < half.x + reach and offset.y.abs() < half.y + reach
}

// Whether things are too small on the screen to have more than a word or two written by each.
pub fn Camera.is_far_off(self) -> Bool { min(@screen.x, @screen.y) / @zoom > 1800.0 }
