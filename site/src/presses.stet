// Follows each press on the drawing, and says what it asks for. One finger or the mouse leads the
// bicycle, and two fingers zoom.
import extra/gestures
import ./rules/vector { Vector }

// A click on the whole sheet closes it, and then other ground slides under the pointer. So a slip,
// or the second half of a double-click, mustn't be taken for a new aim.
const slack_pixels = 20.0
const double_click_ms = 500.0

pub type Request = ride_to_pixel(Vector) | ride_to_ground(Vector) | magnify(F64)

type Press =
  // It leads to whatever is under it, as it's dragged or when it's let go.
  | ordinary
  // This lasts until the next touch, since a pinch's fingers never lift at quite the same time.
  | pinch
  // It leads to the ground that was pressed on the whole sheet, when it's let go.
  | sheet_click(pixel: Vector, ground: Vector)
  // It makes a double-click of a click on the whole sheet, and leads nowhere.
  | second_click(pixel: Vector)

data SheetClick { pixel: Vector, lifted_ms: F64 }

pub type Presses {
  pointers: gestures.Pointers,
  current: Press = :ordinary,
  last_sheet_click: SheetClick? = none,
}

pub fn Presses.new() -> Presses { Presses { pointers: gestures.Pointers.new() } }

pub fn pixel_of(event: PointerEvent) -> Vector { Vector(event.x, event.y) }

// `on_sheet` is the ground under the pointer, or none if the whole sheet isn't showing.
pub fn Presses.press(edit self, event: PointerEvent, on_sheet: Vector?) {
  if event.button != 0 { return }
  @pointers.press(event)
  pixel = pixel_of(event)
  @current = if @pointers.count() > 1 {
    :pinch
  } else if @is_second_click(event) {
    :second_click(pixel)
  } else if on_sheet is some(ground) {
    :sheet_click(pixel, ground)
  } else {
    :ordinary
  }
}

fn Presses.is_second_click(self, event: PointerEvent) -> Bool {
  @last_sheet_click is some(first)
    and event.time_stamp - first.lifted_ms <= double_click_ms
    and pixel_of(event).distance_to(first.pixel) <= slack_pixels
}

pub fn Presses.move(edit self, event: PointerEvent) -> Request? {
  motion = try @pointers.move(event)
  match @current {
    :pinch => return :magnify(motion.scale)
    :sheet_click(start, _) | :second_click(start) => {
      if pixel_of(event).distance_to(start) < slack_pixels { return none }
      @current = :ordinary
    }
    :ordinary => {}
  }

  :ride_to_pixel(pixel_of(event))
}

pub fn Presses.lift(edit self, event: PointerEvent) -> Request? {
  is_tap = @pointers.lift(event)
  match @finish() {
    :ordinary if is_tap => :ride_to_pixel(pixel_of(event))
    :sheet_click(pixel, ground) => {
      @last_sheet_click = SheetClick { pixel, lifted_ms: event.time_stamp }
      :ride_to_ground(ground)
    }
    :ordinary | :pinch | :second_click(_) => none
  }
}

pub fn Presses.cancel(edit self, event: PointerEvent) {
  @pointers.cancel(event)
  _ = @finish()
}

// Returns the press that a pointer has just left.
fn Presses.finish(edit self) -> Press {
  if @current is :pinch { :pinch } else { replace(edit @current, :ordinary) }
}
