// The canvas, which is redrawn in every frame and can be pointed at.
import browser
import page
import extra/gestures
import ./art/area { Area }
import ./paint/inset { inset_area }
import ./paint/panels { Panels }
import ./paint/pen { Pen }
import ./paint/scene { Scene, Viewing }
import ./presses { Presses, Request, pixel_of }
import ./remarks
import ./rules/ride { Ride }
import ./rules/vector { Vector }
import ./session
import ./viewfinder

pub view Drawing() {
  // Only a finger or the main button leads the bicycle. The other buttons are the browser's.
  claim before gestures.Pointers.press(_, pressed) { pressed.button == 0 }

  var presses = Presses()

  <canvas
    role="img"
    aria-label="A blueprint of the town, with a bicycle in red pencil"
    on.mount={await animate(element)}
    on.pointerdown={@presses.press(event, viewfinder.ground_on_whole_sheet(pixel_of(event)))}
    on.pointermove={carry_out(@presses.move(event))}
    on.pointerup={carry_out(@presses.lift(event))}
    on.pointercancel={@presses.cancel(event)}
    on.wheel.prevent={viewfinder.magnify(gestures.wheel(event, always_zooms: true).scale)}
  ></canvas>
}

fn carry_out(request: Request?) {
  wanted = request else return
  match wanted {
    :ride_to_pixel(pixel) => session.ride_to_pixel(pixel)
    :ride_to_ground(ground) => session.ride_to(ground)
    :magnify(factor) => viewfinder.magnify(factor)
  }
}

fn animate(canvas: HTMLCanvasElement) {
  // A frame moves the bicycle on, but never steers, rings or starts the ride again.
  claim never uses Ride.steer
  claim never uses Ride.ring_bell
  claim Ride.new never called

  context = canvas.get_context("2d") else return
  var scene = Scene(session.outing.ride.town, context)
  var last_frame = await Window.next_frame()
  loop {
    now = await Window.next_frame()
    town = session.outing.ride.town
    if scene.sheet != town.sheet { scene = Scene(town, context) }
    scene.follow_lie(session.outing.ride, context)
    (width, height) = Window.size()
    screen = Vector(F64(max(width, 1)), F64(max(height, 1)))
    panels = panels_on(screen) else continue

    is_still = Window.matches_media("(prefers-reduced-motion: reduce)")
    if is_still { session.skip_getaway() }

    // A hidden tab gets no frames, so a long gap counts as a short one.
    session.advance(min(now - last_frame, 250.0) / 1000.0, panels, scene.captions)
    last_frame = now

    pixel_ratio = min(window.device_pixel_ratio, 2.0)
    resize(canvas, screen * pixel_ratio)
    camera = viewfinder.camera else continue
    viewing = Viewing {
      panels,
      foremost: viewfinder.foremost(session.outing.ride),
      is_whole_sheet: viewfinder.shows_whole_sheet,
      is_still,
    }

    scene.draw(Pen { context, camera, pixel_ratio }, session.outing, viewing)
  }
}

// The panels are measured afresh in each frame, since they change size with what they say.
fn panels_on(screen: Vector) -> Panels? {
  (heading, tools) = (try area_of("main > header"), try area_of(".tools"))
  handlebars = try area_of(".handlebars")
  Panels {
    screen,
    border: try area_of(".border"),
    footers: [handlebars, try area_of(".title-block")],
    // Nothing is wedged into the gap between the heading and the tools.
    header: Area { ..heading, high: Vector(tools.high.x, heading.high.y) },
    tools,
    inset: inset_area(screen, handlebars),
    remark: area_of(".handlebars .note:not(:empty)"),
    is_calling: remarks.is_lie_calling,
    call_space: try area_of(".call-space"),
    stamp: area_of(".stamp"),
  }
}

fn area_of(selector: Str) -> Area? {
  box = try page.rect(selector)
  Area { low: Vector(box.x, box.y), high: Vector(box.x + box.width, box.y + box.height) }
}

fn resize(canvas: HTMLCanvasElement, size: Vector) {
  (width, height) = (size.x.to_int_clamped(), size.y.to_int_clamped())
  if canvas.width != width { canvas.width = width }
  if canvas.height != height { canvas.height = height }
}
