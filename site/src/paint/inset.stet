// An enlarged detail of the basket, in the margin of a screen that has room for it.
import browser
import ../art/area { Area }
import ../art/frame { Frame }
import ../art/sketch { circle }
import ../rules/vector { Vector }
import ./camera { Camera }
import ./lettering { small_print }
import ./pen { Pen, Stencil, chalk, road_blue }

// It leaves room below for a remark of three lines.
fn middle_on(screen: Vector) -> Vector? {
  if screen.x < 900.0 or screen.y < 560.0 { none } else { Vector(96, screen.y - 272.0) }
}

// What the detail and its caption cover.
pub fn inset_area(screen: Vector) -> Area? {
  middle = try middle_on(screen)
  Area { low: middle - Vector(84, 60), high: middle + Vector(84, 80) }
}

pub fn draw_inset(pen: Pen, basket: Stencil) {
  middle = middle_on(pen.camera.screen) else return
  rim = Path2D(circle(middle.x, middle.y, 58))
  pen.use_pixels()
  pen.fill(rim, road_blue)
  pen.stroke(rim, chalk, 1.5)
  small_print.write(pen, "DETAIL A: THE TRUTH", middle + Vector(0, 72))

  close_up = Camera { focus: Vector(0, 50), zoom: 0.74, screen: middle * 2.0 }
  Pen { ..pen, camera: close_up }.draw(basket, Frame {})
}
