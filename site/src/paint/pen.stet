// Puts sketches on the canvas. A line's weight is in pixels, however large its sketch is drawn.
import browser
import ../art/frame { Frame }
import ../art/sketch { Ink, Sketch }
import ../rules/vector { Vector }
import ./camera { Camera }

pub const paper_blue = "#123f80"
pub const road_blue = "#0d3470"
pub const lit_blue = "#3362a3"
pub const chalk = "#f2f7ff"
pub const red_pencil = "#ff9d7e"

pub data Pen { context: CanvasRenderingContext2D, camera: Camera, pixel_ratio: F64 }

// A sketch that the browser has parsed, so that it's quick to draw in every frame.
pub type Stencil { paths: List<(Ink, Path2D)> }

pub fn Stencil.new(sketch: Sketch) -> Stencil {
  var paths = List<(Ink, Path2D)>()
  for stroke in sketch {
    Frame { origin, right, up } = stroke.frame
    path = Path2D()
    path.add_path(
      Path2D(stroke.path),
      a: right.x,
      b: right.y,
      c: up.x,
      d: up.y,
      e: origin.x,
      f: origin.y,
    )
    paths.push((stroke.ink, path))
  }

  Stencil { paths }
}

// Goes on to draw in a frame on the paper, and returns how long a pixel is there.
pub fn Pen.use_frame(self, frame: Frame) -> F64 {
  Frame { origin, right, up } =
    frame.within(@camera.frame()).within(Frame.at(Vector {}, scale: @pixel_ratio))
  @context.set_transform(right.x, right.y, up.x, up.y, origin.x, origin.y)
  @pixel_ratio / max(right.length(), up.length())
}

pub fn Pen.use_pixels(self) {
  @context.set_transform(@pixel_ratio, 0, 0, @pixel_ratio, 0, 0)
}

pub fn Pen.stroke(self, path: Path2D, color: Str, width: F64, opacity: F64 = 1.0) {
  @context.global_alpha = opacity
  @context.stroke_style = color
  @context.line_width = width
  @context.stroke(path)
}

pub fn Pen.stroke_dashed(self, path: Path2D, color: Str, width: F64, opacity: F64 = 1.0) {
  @context.set_line_dash([5.0 * width, 4.0 * width])
  @stroke(path, color, width, opacity: opacity)
  @context.set_line_dash(List<F64>())
}

pub fn Pen.fill(self, path: Path2D, color: Str, opacity: F64 = 1.0) {
  @context.global_alpha = opacity
  @context.fill_style = color
  @context.fill(path)
}

pub fn Pen.draw(self, stencil: Stencil, frame: Frame, weight: F64 = 1.4, opacity: F64 = 1.0) {
  pixel = @use_frame(frame)

  // From a long way off, full weight would clog the detail.
  nib = pixel * min(1.0, 0.35 + 1.4 * @camera.zoom)
  (bold, thin) = (weight * nib, min(weight, 1.0) * nib)
  for (ink, path) in stencil.paths {
    match ink {
      :solid | :shaded => {
        @fill(path, if ink == :solid { paper_blue } else { lit_blue }, opacity: opacity)
        @stroke(path, chalk, bold, opacity: opacity)
      }
      :facet => {
        @fill(path, paper_blue, opacity: opacity)
        @stroke(path, chalk, thin, opacity: 0.4 * opacity)
      }
      :white => @fill(path, chalk, opacity: opacity)
      :wash => @fill(path, "#8cc8ff", opacity: 0.14 * opacity)
      :line => @stroke(path, chalk, bold, opacity: opacity)
      :fine => @stroke(path, chalk, thin, opacity: 0.62 * opacity)
      :dashed => @stroke_dashed(path, chalk, thin, opacity: 0.75 * opacity)
    }
  }
}

// What's left of a sketch that has been rubbed out.
pub fn Pen.draw_erased(self, stencil: Stencil, frame: Frame) {
  pixel = @use_frame(frame)
  for (ink, path) in stencil.paths {
    if ink is not :wash | :fine | :facet { @stroke(path, chalk, pixel, opacity: 0.3) }
  }
}
