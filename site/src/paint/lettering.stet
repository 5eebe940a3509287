// Words on the drawing. They're placed in pixels, so they can be read at any zoom.
import browser
import ../rules/vector { Vector }
import ./pen { Pen, chalk, paper_blue }

const drafting_face =
  `"DIN Alternate", Bahnschrift, "Liberation Sans Narrow", "Arial Narrow", sans-serif`

pub data Lettering { font: Text, color: Text = chalk, spacing: F64 = 1.0 }

pub const figures = Lettering { font: "bold 17px {drafting_face}" }
pub const small_print = Lettering { font: "13px {drafting_face}" }

// A halo of bare paper keeps the words clear of whatever lines they cross.
pub fn Lettering.write(
  self,
  pen: Pen,
  text: Str,
  middle: Vector,
  angle: F64 = 0.0,
  opacity: F64 = 1.0,
) {
  context = pen.context
  @select(pen)
  pen.use_pixels()
  context.translate(middle.x, middle.y)
  context.rotate(angle)
  context.global_alpha = opacity
  context.text_align = :center
  context.text_baseline = :middle
  context.stroke_style = paper_blue
  context.line_width = 6
  context.stroke_text(text, 0, 0)
  context.fill_style = @color
  context.fill_text(text, 0, 0)
}

pub fn Lettering.width_of(self, pen: Pen, text: Str) -> F64 {
  @select(pen)
  pen.context.measure_text(text).width
}

fn Lettering.select(self, pen: Pen) {
  pen.context.font = @font
  pen.context.letter_spacing = "{@spacing}px"
}
