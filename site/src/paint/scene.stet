// Draws a whole frame, from the paper up.
import browser
import ../rules/ride { Ride }
import ../rules/town { Sheet, Town }
import ../rules/vector { Vector }
import ./cyclist { draw_cyclist }
import ./ground { draw_paper, draw_streets, trace_streets }
import ./pen { Pen }

// The parts of a town's drawing that are prepared once.
pub type Scene { pub readonly sheet: Sheet, streets: Path2D }

pub fn Scene.new(town: Town) -> Scene { Scene { sheet: town.sheet, streets: trace_streets(town) } }

pub fn Scene.draw(self, pen: Pen, ride: Ride, facing: Vector) {
  pen.context.line_join = :round
  draw_paper(pen)
  draw_streets(pen, @streets)
  draw_cyclist(pen, ride, facing)
}
