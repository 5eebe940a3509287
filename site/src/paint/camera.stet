// Which part of the sheet is on the screen.
import page { Rect }
import ../art/frame { Frame, to_ground, to_paper }
import ../rules/ride { Ride, grandeur_at }
import ../rules/town { Town }
import ../rules/vector { Vector }

pub data Camera {
  focus: Vector,  // The point on the paper that's in the middle of the screen.
  zoom: F64,
  screen: Vector,  // The screen's size, in CSS pixels.
}

// Looks between the bicycle and the marvel that it's beside, from far enough off to show both.
pub fn Camera.following(ride: Ride, screen: Vector, magnification: F64) -> Camera {
  position = ride.position()

  // A small screen has to draw back for a sea, but can stay closer in the middle of town.
  fit = min(screen.x, screen.y) / 760.0
  room = max(fit, 0.8 / grandeur_at(position).sqrt())
  is_tall = ride.town.spread.rumor.is_tall
  zoom = (if is_tall { 1.9 } else { 2.2 }) * room * magnification / grandeur_at(position)

  plot = ride.town.plots[ride.here()]
  closeness = (1.3 - plot.gap_to(position) / ride.bell_reach()).clamp(0.0, 1.0)
  marvel = to_paper(plot.center, height: plot.radius * if is_tall { 0.6 } else { 0.2 })
  lean = (marvel - to_paper(position)) * (0.8 * closeness)
  limit = screen * (0.29 / zoom)
  focus =
    to_paper(position) + Vector(lean.x.clamp(-limit.x, limit.x), lean.y.clamp(-limit.y, limit.y))
  Camera { focus, zoom, screen }
}

// Lifts a point on the ground clear of the panels along the bottom of the screen, though never past
// the screen's middle.
pub fn Camera.keeping_above(self, panels: [Rect], ground: Vector) -> Camera {
  pixel = @pixel_of(ground)
  var lift = 0.0
  for panel in panels {
    if panel.x - 24.0 < pixel.x < panel.x + panel.width + 24.0 {
      lift = max(lift, pixel.y - max(panel.y - 12.0, @screen.y / 2.0))
    }
  }

  Camera { ..self, focus: @focus - Vector(0, lift / @zoom) }
}

// Shows the whole town.
pub fn Camera.over(town: Town, screen: Vector) -> Camera {
  var low = Vector {}, high = Vector {}
  height = if town.spread.rumor.is_tall { 1.5 } else { 1.0 }
  for plot in town.plots {
    bottom_left = to_paper(plot.center) - Vector(1.15, 0.9) * plot.radius
    top_right = to_paper(plot.center) + Vector(1.15, height) * plot.radius
    low = Vector(min(low.x, bottom_left.x), min(low.y, bottom_left.y))
    high = Vector(max(high.x, top_right.x), max(high.y, top_right.y))
  }

  zoom = 0.94 * min(screen.x / (high.x - low.x), screen.y / (high.y - low.y))
  Camera { focus: low.toward(high, 0.5), zoom, screen }
}

pub fn Camera.eased_toward(self, target: Camera, seconds: F64) -> Camera {
  share = 1.0 - (-4.0 * seconds).exp()

  // Easing the width of the view, and not the zoom, keeps what's in both views on the screen.
  zoom = 1.0 / ((1.0 - share) / @zoom + share / target.zoom)
  Camera { focus: @focus.toward(target.focus, share), zoom, screen: target.screen }
}

// Takes points on the paper to pixels.
pub fn Camera.frame(self) -> Frame {
  origin = @screen / 2.0 + Vector(-@focus.x, @focus.y) * @zoom
  Frame { origin, right: Vector(@zoom, 0), up: Vector(0, -@zoom) }
}

pub fn Camera.pixel_of(self, ground: Vector) -> Vector { @frame().locate(to_paper(ground)) }

pub fn Camera.ground_at(self, pixel: Vector) -> Vector {
  offset = (pixel - @screen / 2.0) / @zoom
  to_ground(@focus + Vector(offset.x, -offset.y))
}

// Whether anything within `reach` of a point on the ground could be on the screen.
pub fn Camera.can_see(self, ground: Vector, reach: F64) -> Bool {
  offset = to_paper(ground) - @focus
  half = @screen / (2.0 * @zoom)
  offset.x.abs() < half.x + reach and offset.y.abs() < half.y + reach
}

// Whether things are too small on the screen to have more than a word or two written by each.
pub fn Camera.is_far_off(self) -> Bool { min(@screen.x, @screen.y) / @zoom > 1800.0 }
