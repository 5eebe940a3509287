// An enlarged detail of the basket, in the margin of a screen that has room for it.
import browser
import ../art/area { Area }
import ../art/frame { Frame }
import ../art/sketch { circle }
import ../rules/vector { Vector }
import ./camera { Camera }
import ./lettering { small_print }
import ./pen { Pen, Stencil, chalk, road_blue }

// What the detail and its caption cover. It leaves room below for a remark of three lines, which is
// about as tall as the handlebars at any font size.
pub fn inset_area(screen: Vector, handlebars: Area) -> Area? {
  if screen.x < 900.0 or screen.y < 560.0 { return none }
  bottom = (handlebars.low.y - (handlebars.high.y - handlebars.low.y) - 10.0).round()
  Area { low: Vector(12, bottom - 140.0), high: Vector(180, bottom) }
}

pub fn draw_inset(pen: Pen, basket: Stencil, area: Area) {
  middle = area.low + Vector(84, 60)
  rim = Path2D(circle(middle.x, middle.y, 58))
  pen.use_pixels()
  pen.fill(rim, road_blue)
  pen.stroke(rim, chalk, 1.5)
  small_print.write(pen, "DETAIL A: THE TRUTH", middle + Vector(0, 72))

  close_up = Camera { focus: Vector(0, 50), zoom: 0.74, screen: middle * 2.0 }
  Pen { ..pen, camera: close_up }.draw(basket, Frame {})
}
