// The lie, in chalk. It has a top hat, a long nose and a penny-farthing.
import browser
import math { tau }
import ../art/area { Area }
import ../art/frame { Frame, to_paper }
import ../art/sketch { circle, polygon, through }
import ../rules/fugitive { Fugitive, waiting_spot }
import ../rules/ride { Ride }
import ../rules/town { Town }
import ../rules/vector { Vector }
import ./camera { Camera }
import ./cyclist { Pose }
import ./pen { Pen, chalk, paper_blue }

// It's sized in pixels, since the view draws back by more at each stage than it could grow. From
// as far off as the whole sheet it shrinks with the town, but never to a speck.
fn pixels_to_a_unit(camera: Camera, stage: F64) -> F64 {
  side = min(camera.screen.x, camera.screen.y)
  max(0.2, side / 2300.0) * 1.27.pow(stage) * nearness(camera)
}

fn nearness(camera: Camera) -> F64 {
  (2400.0 * camera.zoom / min(camera.screen.x, camera.screen.y)).clamp(0.35, 1.0)
}

// The pixels that it covers while it waits at a plot.
pub fn liar_area(camera: Camera, town: Town, plot: Int) -> Area {
  usual_liar_area(camera, town, plot).moved(sidestep(camera, town, plot))
}

pub fn usual_liar_area(camera: Camera, town: Town, plot: Int) -> Area {
  foot = camera.pixel_of(waiting_spot(town.plots[plot]))
  scale = pixels_to_a_unit(camera, F64(town.version(plot).telling.stage))
  Area { low: foot - Vector(11, 148) * scale, high: foot + Vector(74, 1) * scale }.grown(2)
}

// From far off it's larger than the smallest marvels, so it steps aside if it would hide one.
fn sidestep(camera: Camera, town: Town, plot: Int) -> Vector {
  if nearness(camera) == 1.0 { return Vector {} }
  middles = town.plots[1..].map(other => {
    Area.around(camera.pixel_of(other.center), Vector(0.4, 0.3) * (other.radius * camera.zoom))
  })

  usual_liar_area(camera, town, plot).grown(-2).shift_off(middles)
}

// Its small wheel is the one that keeps to the road, so that the rest stands clear of its marvel.
pub fn draw_liar(pen: Pen, lie: Fugitive, ride: Ride) {
  size = pixels_to_a_unit(pen.camera, lie.stage)
  step = if lie.is_riding() { Vector {} } else { sidestep(pen.camera, ride.town, ride.lie.place) }
  foot = to_paper(lie.bicycle.position(ride.roads)) + Vector(step.x, -step.y) / pen.camera.zoom
  frame = Frame.at(foot, scale: size / pen.camera.zoom)
  (pose, spin) = (Pose(lie.facing), lie.bicycle.mileage / 40.0)
  (lines, masses) = (Path2D(machine(pose, spin) + limbs(pose, spin)), Path2D(head_and_coat(pose)))

  nib = pen.use_frame(frame) * min(1.0, 0.3 + 1.5 * size)
  pen.stroke(lines, paper_blue, 7.0 * nib)
  pen.stroke(masses, paper_blue, 5.0 * nib)
  pen.stroke(lines, chalk, 2.6 * nib)
  pen.fill(masses, chalk)
}

const hub = Vector { x: 46.0, y: 34.0 }

fn machine(pose: Pose, spin: F64) -> Text {
  rim = rim_of(pose, hub, 34, spin)
  polygon(rim)
    + [0, 4, 8].map(i => through([rim[i], rim[i + 12]])).join("")
    + polygon(rim_of(pose, Vector(0, 11), 11, 0))
    + pose.line([(0, 11), (3, 36), (12, 57), (27, 70), (44, 74)])
    + pose.line([(46, 34), (44, 86), (51, 88)])
}

fn rim_of(pose: Pose, middle: Vector, radius: F64, spin: F64) -> List<Vector> {
  List.filled_by(24, i => pose.at(middle + Vector.polar(radius, tau * F64(i) / 24.0 - spin)))
}

fn limbs(pose: Pose, crank: F64) -> Text {
  foot = hub + Vector.polar(8.0, -crank)
  pose.line([(28, 76), (50, 30.0 + foot.y), (foot.x, foot.y), (foot.x + 7.0, foot.y)])
    + pose.line([(26, 101), (36, 90), (49, 88)])
}

fn head_and_coat(pose: Pose) -> Text {
  head = pose.at(Vector(24, 113))
  coat = pose.line([
    (36, 72), (33, 98), (27, 106), (17, 103), (15, 84), (-6, 76), (4, 72), (-4, 62), (20, 70),
  ])
  nose = pose.line([(28, 116), (66, 112), (28, 109)])
  hat = pose.line([
    (10, 119), (37, 121), (37, 124), (31, 124), (31, 140), (13, 139), (16, 123), (10, 122),
  ])
  circle(head.x, head.y, 7.5) + [coat, nose, hat].map(outline => outline + "Z").join("")
}
