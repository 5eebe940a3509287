// Words on the drawing. They're placed in pixels, so they can be read at any zoom.
import browser
import ../rules/vector { Vector }
import ./pen { Pen, chalk, paper_blue }

const drafting_face =
  `"DIN Alternate", Bahnschrift, "Liberation Sans Narrow", "Arial Narrow", sans-serif`

pub data Lettering {
  size: F64,
  style: Text = "normal",
  face: Text = drafting_face,
  color: Text = chalk,
  background: Text = paper_blue,
  spacing: F64 = 1.0,
  strength: F64 = 1.0,  // Faint letters still hide the lines behind them.
}

pub const figures = Lettering { size: 17.0, style: "bold" }
pub const small_print = Lettering { size: 13.0 }

pub data Inscription {
  lettering: Lettering,
  text: Text,
  middle: Vector,
  width: F64,
  angle: F64,
  opacity: F64,
}

// Words can't be read back from a canvas, so they go through a port, where a test can see them.
pub port Words {
  ink(pen: Pen, inscription: Inscription)
}

pub data CanvasWords {}

pub CanvasWords is Words {
  // A patch of bare paper keeps the words clear of whatever lines they cross.
  fn ink(self, pen: Pen, inscription: Inscription) {
    Inscription { lettering, text, middle, width, angle, opacity } = inscription
    context = pen.context
    lettering.select(context)
    pen.use_pixels()
    context.translate(middle.x, middle.y)
    context.rotate(angle)
    context.global_alpha = opacity
    context.text_align = :center
    context.text_baseline = :middle
    context.fill_style = lettering.background
    context.fill_rect(-width / 2.0, -0.6 * lettering.size, width, 1.15 * lettering.size)
    context.global_alpha = opacity * lettering.strength
    context.fill_style = lettering.color
    context.fill_text(text, 0, 0)
  }
}

pub fn Lettering.write(
  self,
  pen: Pen,
  text: Str,
  middle: Vector,
  angle: F64 = 0.0,
  opacity: F64 = 1.0,
) {
  width = @width_of(pen.context, text) + 6.0
  Words.ink(pen, Inscription { lettering: self, text, middle, width, angle, opacity })
}

pub fn Lettering.width_of(self, context: CanvasRenderingContext2D, text: Str) -> F64 {
  @select(context)
  context.measure_text(text).width
}

fn Lettering.select(self, context: CanvasRenderingContext2D) {
  context.font = "{@style} {@size}px {@face}"
  context.letter_spacing = "{@spacing}px"
}
