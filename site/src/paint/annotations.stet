// A draftsman's marks. Their points are given on the paper.
import browser
import ../art/marvel { Dimension }
import ../art/frame { Frame }
import ../art/sketch { circle, through }
import ../rules/vector { Vector }
import ./lettering { figures, small_print }
import ./pen { Pen, chalk, paper_blue }

pub fn draw_dimension(pen: Pen, dimension: Dimension, frame: Frame, text: Str, opacity: F64) {
  to_pixels = frame.within(pen.camera.frame())
  (from, to) = (to_pixels.locate(dimension.from), to_pixels.locate(dimension.to))
  offset = to_pixels.stretch(dimension.offset)
  overshoot = offset + offset.direction() * 7.0
  tick = Vector(4, -4)
  lines = through([from + offset, to + offset])
    + through([from, from + overshoot])
    + through([to, to + overshoot])
  ticks = [from, to].map(end => through([end + offset - tick, end + offset + tick])).join("")

  pen.use_pixels()
  pen.stroke(Path2D(lines), chalk, 1.0, opacity: 0.7 * opacity)
  pen.stroke(Path2D(ticks), chalk, 2.0, opacity: opacity)

  // The figure goes on the outer side of its line.
  outward = offset.direction()
  clearance = Vector(outward.x * (figures.width_of(pen, text) / 2.0 + 8.0), outward.y * 14.0)
  figures.write(pen, text, from.toward(to, 0.5) + offset + clearance, opacity: opacity)
}

// A leader line runs from `target` up to a shelf at `elbow`, on which the words sit.
pub fn draw_label(pen: Pen, text: Str, target: Vector, elbow: Vector, opacity: F64) {
  (start, bend) = (pen.camera.frame().locate(target), pen.camera.frame().locate(elbow))
  shelf = Vector((small_print.width_of(pen, text) + 8.0).copysign(bend.x - start.x), 0)
  small_print.write(pen, text, bend + shelf / 2.0 - Vector(0, 10), opacity: opacity)
  pen.use_pixels()
  pen.stroke(
    Path2D(circle(start.x, start.y, 2.5) + through([start, bend, bend + shelf])),
    chalk,
    1.0,
    opacity: opacity,
  )
}
