// The marks that the bell leaves, which are all in red pencil.
import browser
import ../art/area { Area }
import ../art/buildings { puff }
import ../art/fold { ease }
import ../art/sketch { circle, through }
import ../rules/paving { gates_of, path_corner, path_radius }
import ../rules/town { Town }
import ../rules/vector { Vector }
import ./camera { Camera }
import ./ground { ground_frame }
import ./lettering { Lettering }
import ./pen { Pen, paper_blue, red_pencil }

const hand = Lettering {
  size: 15.0,
  style: "italic",
  face: `Georgia, "Liberation Serif", serif`,
  color: red_pencil,
  spacing: 0.0,
}

const large_hand = Lettering { ..hand, size: 24.0 }
const numerals = Lettering { size: 11.0, style: "bold", color: red_pencil, spacing: 0.0 }

// One ring of the bell.
pub data Chime { position: Vector, reach: F64, rung_at: F64 }

pub fn draw_chime(pen: Pen, chime: Chime, seconds: F64) {
  pixel = pen.use_frame(ground_frame)
  for delay in [0.0, 0.12, 0.24] {
    age = seconds - chime.rung_at - delay
    if not (0.0 < age < 0.9) { continue }
    wave = circle(chime.position.x, chime.position.y, chime.reach * min(1.0, 2.5 * age).sqrt())
    pen.stroke(Path2D(wave), red_pencil, 2.5 * pixel, opacity: 1.0 - ease(age, 0.2, 0.7))
  }
}

pub fn draw_destination(pen: Pen, stop: Vector) {
  spot = pen.camera.pixel_of(stop)
  pen.use_pixels()
  pen.stroke(Path2D("M{spot.x - 8.0} {spot.y - 5.0}l16 10m0 -10l-16 10"), red_pencil, 2.5)
}

// The ways through a corrected marvel's outline.
pub fn draw_paths(pen: Pen, town: Town, index: Int) {
  plot = town.plots[index]
  spokes =
    gates_of(town, index).map(gate => through([plot.ring_corner(gate), path_corner(plot, gate)]))
  paths = Path2D(spokes.join("") + circle(plot.center.x, plot.center.y, path_radius))
  pixel = pen.use_frame(ground_frame)
  pen.stroke_dashed(paths, red_pencil, 1.6 * pixel, opacity: 0.8)
}

// A note's first sentence is its heading, and any more is its remark.
fn parts_of(note: Str) -> (Str, Str?) {
  (verdict, remark) = note.cut_text(". ")
  (if remark is none { note } else { note[..verdict.size + 1] }, remark)
}

// How far the note's cloud reaches to either side.
pub fn note_reach(context: CanvasRenderingContext2D, note: Str) -> F64 {
  (heading, remark) = parts_of(note)
  0.58 * max(large_hand.width_of(context, heading), hand.width_of(context, remark else "")) + 12.0
}

fn note_middle(camera: Camera, spot: Vector, is_brief: Bool) -> Vector {
  camera.pixel_of(spot) - Vector(0, if is_brief { 11.0 } else { 50.0 + 18.0 * camera.zoom })
}

// The pixels that a note covers, with its cloud and its number.
pub fn note_area(camera: Camera, spot: Vector, reach: F64, is_brief: Bool) -> Area {
  middle = note_middle(camera, spot, is_brief)
  if is_brief { return Area.around(middle, Vector(reach / 2.0, 8)) }
  Area { low: middle - Vector(reach + 4.0, 43), high: middle + Vector(reach + 25.0, 40) }
}

// From far off, there's only room for a brief note, which is its heading.
pub fn draw_note(pen: Pen, note: Str, number: Int, spot: Vector, is_brief: Bool, opacity: F64) {
  (heading, remark) = parts_of(note)
  middle = note_middle(pen.camera, spot, is_brief)
  if is_brief {
    Lettering { ..hand, size: 12.0 }.write(pen, heading, middle, opacity: opacity)
    return
  }

  across = note_reach(pen.context, note)
  target = pen.camera.pixel_of(spot) - Vector(0, 14.0 * pen.camera.zoom)
  draw_cloud(pen, middle, across, target, opacity)
  large_hand.write(
    pen,
    heading,
    middle - Vector(0, if remark is none { 0 } else { 10 }),
    opacity: opacity,
  )
  if remark is some(words) {
    hand.write(pen, words, middle + Vector(0, 12), opacity: opacity)
  }

  draw_number(pen, number, middle + Vector(across + 6.0, -20), opacity)
}

fn draw_cloud(pen: Pen, middle: Vector, across: F64, target: Vector, opacity: F64) {
  cloud = Path2D(puff(middle.x, middle.y, across, 29, 18))
  pen.use_pixels()
  pen.stroke(Path2D(through([middle, target])), red_pencil, 1.5, opacity: opacity)
  pen.fill(cloud, paper_blue, opacity: opacity)
  pen.stroke(cloud, red_pencil, 1.5, opacity: opacity)
}

// Drawings number their revisions in triangles.
fn draw_number(pen: Pen, number: Int, middle: Vector, opacity: F64) {
  triangle = Path2D("M{middle.x} {middle.y - 22.0}l18 31h-36z")
  pen.use_pixels()
  pen.fill(triangle, paper_blue, opacity: opacity)
  numerals.write(pen, "{number}", middle, opacity: opacity)
  pen.use_pixels()
  pen.stroke(triangle, red_pencil, 1.5, opacity: opacity)
}
