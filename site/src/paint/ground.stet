// The paper, its grid and the streets.
import browser
import ../art/frame { Frame, tilt }
import ../art/sketch { polygon, through }
import ../rules/paving { ring_road }
import ../rules/plot { road_width }
import ../rules/town { Town }
import ../rules/vector { Vector }
import ./pen { Pen, chalk, paper_blue, road_blue }

// What's drawn in this frame lies flat, in the ground's own coordinates.
pub const ground_frame = Frame { up: Vector { y: tilt } }

pub fn draw_paper(pen: Pen) {
  pen.use_pixels()
  pen.fill(Path2D("M0 0H{pen.camera.screen.x}V{pen.camera.screen.y}H0Z"), paper_blue)
  draw_grid(pen, 200.0, 0.07)
  if pen.camera.zoom > 0.4 {
    draw_grid(pen, 40.0, min(0.04, 0.1 * (pen.camera.zoom - 0.4)))
  }
}

fn draw_grid(pen: Pen, spacing: F64, opacity: F64) {
  (screen, origin) = (pen.camera.screen, pen.camera.frame().origin)
  step = spacing * pen.camera.zoom
  grid = Path2D()
  for i in 0..=(max(screen.x, screen.y) / step).to_int_clamped() {
    grid.rect(origin.x.floor_mod(step) + F64(i) * step, 0, 1, screen.y)
    grid.rect(0, origin.y.floor_mod(step) + F64(i) * step, screen.x, 1)
  }

  pen.fill(grid, chalk, opacity: opacity)
}

pub fn trace_streets(town: Town) -> Path2D {
  var path = town.plots.map(plot => polygon(ring_road(plot))).join("")
  for street in town.streets {
    (start, end) = town.ends_of(street)
    path += through([start, end])
  }

  Path2D(path)
}

// A dark line on a slightly wider white one leaves curbs that join up at every junction.
pub fn draw_streets(pen: Pen, streets: Path2D) {
  pixel = pen.use_frame(ground_frame)
  pen.stroke(streets, chalk, road_width + 2.8 * pixel, opacity: 0.7)
  pen.stroke(streets, road_blue, road_width)
}
