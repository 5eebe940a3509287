// A draftsman's lines. Their points are given in pixels.
import browser
import ../art/area { Area }
import ../art/marvel { Dimension }
import ../art/frame { Frame }
import ../art/sketch { circle, through }
import ../rules/vector { Vector }
import ./pen { Pen, chalk }

pub fn draw_dimension(pen: Pen, dimension: Dimension, to_pixels: Frame, opacity: F64) {
  (from, to) = (to_pixels.locate(dimension.from), to_pixels.locate(dimension.to))
  offset = to_pixels.stretch(dimension.offset)
  overshoot = offset + offset.direction() * 7.0
  tick = Vector(4, -4)
  lines = through([from + offset, to + offset])
    + through([from, from + overshoot])
    + through([to, to + overshoot])
  ticks = [from, to].map(end => through([end + offset - tick, end + offset + tick])).join("")

  pen.use_pixels()
  pen.stroke(Path2D(lines), chalk, 1.0, opacity: 0.7 * opacity)
  pen.stroke(Path2D(ticks), chalk, 2.0, opacity: opacity)
}

// A leader runs from a detail to the nearest point of the shelf on which its label sits.
pub fn draw_leader(pen: Pen, detail: Vector, label: Area, opacity: F64) {
  (left, right) = (Vector(label.low.x, label.high.y), label.high)
  lines = through([detail, detail.nearest_on_line(left, right)]) + through([left, right])
  pen.use_pixels()
  pen.stroke(Path2D(circle(detail.x, detail.y, 2.5) + lines), chalk, 1.0, opacity: opacity)
}
