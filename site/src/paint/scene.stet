// Draws a whole frame, from the paper up.
import browser
import ../art/frame { Frame }
import ../outing { Outing }
import ../rules/plot { Plot }
import ../rules/ride { Ride }
import ../rules/town { Sheet, Town }
import ../rules/vector { Vector }
import ./annotations { draw_dimension, draw_leader }
import ./captions { Caption }
import ./cyclist { draw_cyclist }
import ./exhibit { Exhibit }
import ./liar { draw_liar, liar_area }
import ./panels { Panels }
import ./pen { Pen, Stencil }
import ./placement { Foremost, Placement, has_brief_note, place_words }
import ./inset { draw_inset }
import ./street_names { draw_street_names }
import ../art/basket { basket }
import ./backdrop { Backdrop }
import ./revisions { draw_chime, draw_destination, draw_note, draw_paths }
import ../art/fold { Fold, ease, fold_seconds }
import ../rules/spread { truth }

// The parts of a town's drawing that are prepared once.
pub type Scene {
  pub readonly sheet: Sheet,
  pub readonly captions: List<Caption>,
  backdrop: Backdrop,
  exhibits: List<Exhibit>,
  basket: Stencil,
}

// How the town is being looked at.
pub data Viewing {
  panels: Panels,
  foremost: Foremost?,
  is_whole_sheet: Bool,
  is_still: Bool,  // Whether the device asks for reduced motion.
}

pub fn Scene.new(town: Town, context: CanvasRenderingContext2D) -> Scene {
  exhibits = town.plot_indexes().map(i => Exhibit(town, i))
  Scene {
    sheet: town.sheet,
    captions: town.plot_indexes()
      .map(i => exhibits[i].caption(context, town.version(i).telling.note)),
    backdrop: Backdrop(town),
    exhibits,
    basket: Stencil(basket(town.spread.rumor)),
  }
}

// Redraws any marvel that has borrowed a detail, or has lost one because its sheet started again.
pub fn Scene.follow_lie(edit self, ride: Ride, context: CanvasRenderingContext2D) {
  for plot in ride.town.plot_indexes() {
    lender = ride.lie.lender_to(plot)
    if @exhibits[plot].lender == lender { continue }
    @exhibits[plot] = Exhibit(ride.town, plot, lender: lender)
    @captions[plot] = @exhibits[plot].caption(context, ride.town.version(plot).telling.note)
  }
}

pub fn Scene.draw(edit self, pen: Pen, outing: Outing, viewing: Viewing) {
  Outing { ride, lie, facing, chimes, .. } = outing
  pen.context.line_join = :bevel
  @backdrop.draw(pen)
  draw_street_names(pen, ride.town, liar_area(pen.camera, ride.town, ride.lie.place))
  for plot in ride.town.plot_indexes().sorted_by(i => -ride.town.plots[i].center.y) {
    @draw_marvel(pen, ride, plot, viewing.is_still)
  }

  if not viewing.is_whole_sheet { draw_liar(pen, lie, ride) }
  @annotate(pen, ride, viewing)
  for chime in chimes { draw_chime(pen, chime, ride.seconds) }

  if ride.aim is :follow(route) { draw_destination(pen, route.stop) }
  draw_cyclist(pen, ride, facing, @basket, viewing.is_whole_sheet)

  // From that far off, a bicycle at the same marvel would hide it.
  if viewing.is_whole_sheet { draw_liar(pen, lie, ride) }
  if viewing.panels.inset is some(area) { draw_inset(pen, @basket, area) }
}

// The words go on last, so that no line crosses them.
fn Scene.annotate(self, pen: Pen, ride: Ride, viewing: Viewing) {
  room = viewing.panels.room_for_words()
  placements = place_words(ride, @captions, viewing.foremost, pen.camera, room)
  for plot, caption in @captions {
    has_line = plot == viewing.foremost?.plot or caption.has_dimension(pen.camera)
    if has_line and is_in_view(pen, @exhibits[plot]) {
      draw_dimension(pen, caption.dimension, caption.frame(pen.camera), strength(ride, plot))
    }

    if placements[plot].label is some(label) {
      draw_leader(pen, caption.detail(pen.camera), label, strength(ride, plot))
    }
  }

  @draw_notes(pen, ride, placements, viewing.foremost)
  for plot, exhibit in @exhibits { exhibit.write(pen, placements[plot], strength(ride, plot)) }
}

fn strength(ride: Ride, plot: Int) -> F64 {
  if ride.corrected_at.has(plot) { 0.4 } else { 1.0 }
}

fn Scene.draw_notes(self, pen: Pen, ride: Ride, placements: [Placement], foremost: Foremost?) {
  for revision in ride.revisions() {
    exhibit = @exhibits[revision.plot]
    is_speck = exhibit.plot.radius * pen.camera.zoom < 9.0
    if is_speck or placements[revision.plot].note is none or not is_in_view(pen, exhibit) {
      continue
    }

    rung_at = ride.corrected_at.get(revision.plot) else panic("a revision has been rung")
    opacity = ease(ride.seconds - rung_at, fold_seconds - 0.1, 0.3)
    is_brief = has_brief_note(revision.plot, foremost, pen.camera)
    draw_note(pen, revision.note, revision.number, exhibit.plot.center, is_brief, opacity)
  }
}

fn is_in_view(pen: Pen, exhibit: Exhibit) -> Bool {
  Plot { center, radius, .. } = exhibit.plot

  // A marvel rises over the ground to its north, and its labels stick out beyond that.
  pen.camera.can_see(center + Vector(0, 0.7 * radius), 1.15 * radius + 160.0 / pen.camera.zoom)
}

fn Scene.draw_marvel(self, pen: Pen, ride: Ride, plot: Int, is_still: Bool) {
  exhibit = @exhibits[plot]
  if not is_in_view(pen, exhibit) { return }
  now = if is_still { 0.0 } else { ride.seconds }
  rung_at = ride.corrected_at.get(plot) else {
    exhibit.draw(pen, exhibit.frame(), now, opacity: solidity(ride, exhibit.plot))
    return
  }

  exhibit.draw_erased(pen, if is_still { now } else { rung_at })
  draw_paths(pen, ride.town, plot)

  actual = @exhibits[truth]
  fold = Fold {
    elapsed: ride.seconds - rung_at,
    final_scale: actual.plot.radius / exhibit.plot.radius,
  }

  frame = Frame { ..actual.frame(), origin: exhibit.frame().origin }
  actual.draw(pen, frame, now, opacity: ease(fold.elapsed, fold_seconds - 0.3, 0.3))
  if fold.elapsed >= fold_seconds { return }
  if is_still {
    left = 1.0 - ease(fold.elapsed, 0, fold_seconds)
    exhibit.draw(pen, exhibit.frame(), now, opacity: left * solidity(ride, exhibit.plot))
  } else {
    exhibit.draw_folding(pen, fold, rung_at)
  }
}

// A tall marvel turns to tracing paper when it would hide the streets that the rider is in.
fn solidity(ride: Ride, plot: Plot) -> F64 {
  if not ride.town.spread.rumor.is_tall { return 1.0 }
  offset = (ride.position() - plot.center) / plot.radius
  overlap = ease(offset.y, 0.3, 0.4) * (1.0 - ease(offset.y, 2.3, 0.4))
    * (1.0 - ease(offset.x.abs(), 0.6, 0.4))
  1.0 - 0.55 * overlap
}
