// A click on the whole sheet closes it, and then other ground slides under the pointer. So a slip,
// or the second half of a double-click, mustn't be taken for a new aim.
import ./rules/vector { Vector }

const slack_pixels = 20.0
const double_click_ms = 500.0

// The second half of a double-click has no ground to lead to.
data Press { pixel: Vector, ground: Vector? }
data Click { pixel: Vector, lifted_ms: F64 }

pub type Clicks { held: Press? = none, last: Click? = none }

pub fn Clicks.new() -> Clicks { Clicks {} }

// `ground` is what's under the pixel, or none if the whole sheet isn't showing.
pub fn Clicks.press(edit self, pixel: Vector, now_ms: F64, ground: Vector?) {
  is_second = @last is some(first)
    and now_ms - first.lifted_ms <= double_click_ms
    and pixel.distance_to(first.pixel) <= slack_pixels
  @held = if is_second {
    Press { pixel, ground: none }
  } else if ground is not none {
    Press { pixel, ground }
  } else {
    none
  }
}

// Whether the pointer that's down is still making such a click, and not a drag or any other click.
pub fn Clicks.is_held(self) -> Bool { @held is not none }

pub fn Clicks.move(edit self, pixel: Vector) {
  if @held is some(press) and pixel.distance_to(press.pixel) >= slack_pixels { @cancel() }
}

pub fn Clicks.cancel(edit self) { @held = none }

// Returns the ground that the click leads to.
pub fn Clicks.lift(edit self, now_ms: F64) -> Vector? {
  press = try @held.take()
  if press.ground is not none { @last = Click { pixel: press.pixel, lifted_ms: now_ms } }
  press.ground
}
