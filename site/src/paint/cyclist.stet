// The correction and its bicycle, in red pencil.
import browser
import math { pi, tau }
import ../art/area { Area }
import ../art/frame { Frame, to_paper }
import ../art/sketch { circle, polygon, through }
import ../rules/ride { Ride, grandeur_at }
import ../rules/vector { Vector }
import ./camera { Camera }
import ./pen { Pen, Stencil, paper_blue, red_pencil }

// It isn't to scale, or it would be lost beside a sea.
fn usual_scale(camera: Camera, ride: Ride) -> F64 {
  max(0.28 * grandeur_at(ride.position()).pow(0.75), 0.33 / camera.zoom)
}

// The pixels that it may cover, whichever way it faces.
pub fn cyclist_area(camera: Camera, ride: Ride) -> Area {
  (wheels, scale) = (camera.pixel_of(ride.position()), usual_scale(camera, ride) * camera.zoom)
  Area { low: wheels - Vector(54, 116) * scale, high: wheels + Vector(54, 24) * scale }
}

pub fn draw_cyclist(pen: Pen, ride: Ride, facing: Vector, basket: Stencil, is_whole_sheet: Bool) {
  // On a phone's whole sheet, it would hide the middle of town at its usual size.
  is_phone = min(pen.camera.screen.x, pen.camera.screen.y) <= 480.0
  shrinkage = if is_whole_sheet and is_phone { 0.4 } else { 1.0 }
  scale = usual_scale(pen.camera, ride) * shrinkage
  frame = Frame.at(to_paper(ride.position()), scale: scale)
  pose = Pose(facing)
  lines = Path2D(
    machine(pose, ride.bicycle.mileage / (19.0 * scale)) + rider(pose, ride.bicycle.mileage / 22.0)
  )
  masses = Path2D(head_and_coat(pose))

  pixel = pen.use_frame(frame) * shrinkage
  pen.stroke(lines, paper_blue, 6.0 * pixel)
  pen.stroke(masses, paper_blue, 5.0 * pixel)
  pen.stroke(lines, red_pencil, 2.0 * pixel)
  pen.fill(masses, red_pencil)
  pen.draw(basket, Frame.at(pose.at(Vector(36, 43)), scale: 0.3).within(frame), weight: shrinkage)
}

// The figure is drawn from the side, and this turns it to face along the road.
pub type Pose { ahead: Vector }

// It's never shown quite head on, when a bicycle is only a line.
pub fn Pose.new(facing: Vector) -> Pose {
  Pose { ahead: Vector(facing.x + 0.55.copysign(facing.x), facing.y).direction() }
}

pub fn Pose.at(self, side_view: Vector, left: F64 = 0.0) -> Vector {
  to_paper(@ahead * side_view.x + @ahead.turned_left() * left, height: side_view.y)
}

pub fn Pose.line(self, points: [(F64, F64)], left: F64 = 0.0) -> Text {
  through(points.map(((x, y)) => @at(Vector(x, y), left: left)))
}

fn machine(pose: Pose, spin: F64) -> Text {
  wheel(pose, Vector(-29, 19), spin)
    + wheel(pose, Vector(29, 19), spin)
    + pose.line([(-29, 19), (-4, 17), (21, 45), (-12, 45), (-29, 19)])
    + pose.line([(-4, 17), (-14, 52)])
    + pose.line([(29, 19), (17, 60)])
    + through([pose.at(Vector(16, 61), left: 10.0), pose.at(Vector(16, 61), left: -10.0)])
}

fn wheel(pose: Pose, hub: Vector, spin: F64) -> Text {
  rim = List.filled_by(20, i => pose.at(hub + Vector.polar(19.0, tau * F64(i) / 20.0 - spin)))
  polygon(rim) + through([rim[0], rim[10]])
}

fn rider(pose: Pose, crank: F64) -> Text { limbs(pose, crank, 5.0) + limbs(pose, crank + pi, -5.0) }

fn limbs(pose: Pose, crank: F64, left: F64) -> Text {
  foot = Vector(-4, 17) + Vector.polar(8.0, -crank)
  pose.line(
    [(-13, 55), (5.0 + foot.x / 3.0, 26.0 + foot.y), (foot.x, foot.y), (foot.x + 6.0, foot.y)],
    left: left,
  ) + pose.line([(-3, 80), (5, 67), (16, 61)], left: left)
}

fn head_and_coat(pose: Pose) -> Text {
  head = pose.at(Vector(1, 94))
  circle(head.x, head.y, 7.5)
    + pose.line([(-22, 51), (-10, 83), (-2, 86), (3, 80), (-6, 53)])
    + "Z"
    + pose.line([(-8, 97), (-6, 105), (7, 104), (9, 100), (17, 97)])
    + "Z"
}
