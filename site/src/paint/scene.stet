// Draws a whole frame, from the paper up.
import browser
import ../rules/ride { Ride }
import ../rules/town { Sheet, Town }
import ../rules/vector { Vector }
import ./cyclist { draw_cyclist }
import ./ground { draw_paper, draw_streets, trace_streets }
import ./pen { Pen, Stencil }
import ../art/frame { Frame, to_paper }
import ../art/townscape { townscape }

// The parts of a town's drawing that are prepared once.
pub type Scene { pub readonly sheet: Sheet, streets: Path2D, fixtures: List<(Vector, Stencil)> }

pub fn Scene.new(town: Town) -> Scene {
  // What's farther north is drawn first, so that nearer things hide it.
  fixtures = townscape(town)
    .sorted_by(fixture => -fixture.foot.y)
    .map(fixture => (fixture.foot, Stencil(fixture.sketch)))
  Scene { sheet: town.sheet, streets: trace_streets(town), fixtures }
}

pub fn Scene.draw(self, pen: Pen, ride: Ride, facing: Vector) {
  pen.context.line_join = :round
  draw_paper(pen)
  draw_streets(pen, @streets)
  for (foot, stencil) in @fixtures {
    if pen.camera.can_see(foot, 100) { pen.draw(stencil, Frame.at(to_paper(foot)), weight: 0.8) }
  }

  draw_cyclist(pen, ride, facing)
}
