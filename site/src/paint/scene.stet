// Draws a whole frame, from the paper up.
import browser
import ../art/frame { Frame, to_paper }
import ../art/townscape { townscape }
import ../rules/ride { Ride }
import ../rules/town { Sheet, Town }
import ../rules/vector { Vector }
import ./cyclist { draw_cyclist }
import ./exhibit { Exhibit }
import ./ground { draw_paper, draw_streets, trace_streets }
import ./pen { Pen, Stencil }
import ./revisions { Chime, draw_chime, draw_note, draw_paths }
import ../art/fold { Fold, ease, fold_seconds }
import ../rules/spread { truth }

type Thing = fixture(Stencil) | marvel(plot: Int)

// The parts of a town's drawing that are prepared once.
pub type Scene {
  pub readonly sheet: Sheet,
  streets: Path2D,
  exhibits: List<Exhibit>,
  things: List<(Vector, Thing)>,  // They go from north to south, so that near ones hide far ones.
}

pub fn Scene.new(town: Town) -> Scene {
  var things =
    townscape(town).map(fixture => (fixture.foot, Thing.fixture(Stencil(fixture.sketch))))
  for i, plot in town.plots { things.push((plot.center, :marvel(i))) }

  things.sort_by(((foot, _)) => -foot.y)
  exhibits = town.plot_indexes().map(i => Exhibit(town, i))
  Scene { sheet: town.sheet, streets: trace_streets(town), exhibits, things }
}

pub fn Scene.draw(self, pen: Pen, ride: Ride, facing: Vector, chimes: [Chime]) {
  pen.context.line_join = :round
  draw_paper(pen)
  draw_streets(pen, @streets)
  for (foot, thing) in @things {
    match thing {
      :fixture(stencil) => draw_fixture(pen, stencil, foot)
      :marvel(plot) => @draw_marvel(pen, ride, plot)
    }
  }

  @annotate(pen, ride)
  for chime in chimes { draw_chime(pen, chime, ride.seconds) }

  draw_cyclist(pen, ride, facing)
}

fn Scene.annotate(self, pen: Pen, ride: Ride) {
  for plot, exhibit in @exhibits {
    if is_in_view(pen, exhibit) {
      exhibit.annotate(pen, if ride.corrected_at.has(plot) { 0.4 } else { 1.0 })
    }
  }

  var number = 0
  for plot, rung_at in ride.corrected_at {
    number += 1
    if not is_in_view(pen, @exhibits[plot]) { continue }
    opacity = ease(ride.seconds - rung_at, fold_seconds - 0.1, 0.3)
    draw_note(
      pen,
      ride.town.version(plot).telling.note,
      number,
      @exhibits[plot].plot.center,
      opacity,
    )
  }
}

fn draw_fixture(pen: Pen, stencil: Stencil, foot: Vector) {
  if not pen.camera.can_see(foot, 100) { return }
  pen.draw(stencil, Frame.at(to_paper(foot)), weight: min(0.7, 0.25 + 0.4 * pen.camera.zoom))
}

fn is_in_view(pen: Pen, exhibit: Exhibit) -> Bool {
  pen.camera.can_see(exhibit.plot.center, 1.8 * exhibit.plot.radius + 100.0)
}

fn Scene.draw_marvel(self, pen: Pen, ride: Ride, plot: Int) {
  exhibit = @exhibits[plot]
  if not is_in_view(pen, exhibit) { return }
  rung_at = ride.corrected_at.get(plot) else {
    exhibit.draw(pen, exhibit.frame(), ride.seconds)
    return
  }

  exhibit.draw_erased(pen, rung_at)
  draw_paths(pen, ride.town, plot)

  actual = @exhibits[truth]
  fold = Fold {
    elapsed: ride.seconds - rung_at,
    final_scale: actual.plot.radius / exhibit.plot.radius,
  }

  frame = Frame { ..actual.frame(), origin: exhibit.frame().origin }
  actual.draw(pen, frame, ride.seconds, opacity: ease(fold.elapsed, fold_seconds - 0.3, 0.3))
  if fold.elapsed < fold_seconds { exhibit.draw_folding(pen, fold, rung_at) }
}
