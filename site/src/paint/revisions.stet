// The marks that the bell leaves, which are all in red pencil.
import browser
import ../art/buildings { puff }
import ../art/fold { ease }
import ../art/sketch { circle, through }
import ../rules/paving { gates_of, path_corner, path_radius }
import ../rules/town { Town }
import ../rules/vector { Vector }
import ./ground { ground_frame }
import ./lettering { Lettering }
import ./pen { Pen, paper_blue, red_pencil }

const hand = Lettering {
  size: 15.0,
  style: "italic",
  face: `Georgia, "Liberation Serif", serif`,
  color: red_pencil,
  spacing: 0.0,
}

const numerals = Lettering { size: 11.0, style: "bold", color: red_pencil, spacing: 0.0 }

// One ring of the bell.
pub data Chime { position: Vector, reach: F64, rung_at: F64 }

pub fn draw_chime(pen: Pen, chime: Chime, seconds: F64) {
  pixel = pen.use_frame(ground_frame)
  for delay in [0.0, 0.12, 0.24] {
    age = seconds - chime.rung_at - delay
    if not (0.0 < age < 0.9) { continue }
    wave = circle(chime.position.x, chime.position.y, chime.reach * min(1.0, 2.5 * age).sqrt())
    pen.stroke(Path2D(wave), red_pencil, 2.5 * pixel, opacity: 1.0 - ease(age, 0.2, 0.7))
  }
}

pub fn draw_destination(pen: Pen, stop: Vector) {
  spot = pen.camera.pixel_of(stop)
  pen.use_pixels()
  pen.stroke(Path2D("M{spot.x - 8.0} {spot.y - 5.0}l16 10m0 -10l-16 10"), red_pencil, 2.5)
}

// The ways through a corrected marvel's outline.
pub fn draw_paths(pen: Pen, town: Town, index: Int) {
  plot = town.plots[index]
  spokes =
    gates_of(town, index).map(gate => through([plot.ring_corner(gate), path_corner(plot, gate)]))
  paths = Path2D(spokes.join("") + circle(plot.center.x, plot.center.y, path_radius))
  pixel = pen.use_frame(ground_frame)
  pen.stroke_dashed(paths, red_pencil, 1.6 * pixel, opacity: 0.8)
}

// The note's first sentence is written large. From far off, that's all that there's room for.
pub fn draw_note(pen: Pen, note: Str, number: Int, spot: Vector, opacity: F64) {
  (verdict, remark) = note.cut_text(". ")
  heading = if remark is none { note } else { note[..verdict.size + 1] }
  target = pen.camera.pixel_of(spot)
  if pen.camera.is_far_off() {
    Lettering { ..hand, size: 12.0 }.write(pen, heading, target - Vector(0, 11), opacity: opacity)
    return
  }

  large = Lettering { ..hand, size: 24.0 }
  across = 0.58 * max(large.width_of(pen, heading), hand.width_of(pen, remark else "")) + 12.0
  middle = target - Vector(0, 50.0 + 18.0 * pen.camera.zoom)
  draw_cloud(pen, middle, across, target - Vector(0, 14.0 * pen.camera.zoom), opacity)
  large.write(
    pen,
    heading,
    middle - Vector(0, if remark is none { 0 } else { 10 }),
    opacity: opacity,
  )
  if remark is some(words) {
    hand.write(pen, words, middle + Vector(0, 12), opacity: opacity)
  }

  draw_number(pen, number, middle + Vector(across + 6.0, -20), opacity)
}

fn draw_cloud(pen: Pen, middle: Vector, across: F64, target: Vector, opacity: F64) {
  cloud = Path2D(puff(middle.x, middle.y, across, 29, 18))
  pen.use_pixels()
  pen.stroke(Path2D(through([middle, target])), red_pencil, 1.5, opacity: opacity)
  pen.fill(cloud, paper_blue, opacity: opacity)
  pen.stroke(cloud, red_pencil, 1.5, opacity: opacity)
}

// Drawings number their revisions in triangles.
fn draw_number(pen: Pen, number: Int, middle: Vector, opacity: F64) {
  triangle = Path2D("M{middle.x} {middle.y - 22.0}l18 31h-36z")
  pen.use_pixels()
  pen.fill(triangle, paper_blue, opacity: opacity)
  numerals.write(pen, "{number}", middle, opacity: opacity)
  pen.use_pixels()
  pen.stroke(triangle, red_pencil, 1.5, opacity: opacity)
}
