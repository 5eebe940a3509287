// A marvel on its plot, ready to be drawn.
import browser
import ../art/frame { Frame, to_paper }
import ../art/marvel { Marvel }
import ../rules/plot { Plot }
import ../rules/town { Town }
import ../rules/vector { Vector }
import ./captions { Caption }
import ./lettering { Lettering, figures, small_print }
import ./pen { Pen, Stencil, chalk }
import ./placement { Placement }
import ./revisions { note_reach }
import ../art/fold { Fold, ease, fold_seconds }

const eraser_smudge = "M-70 -12L-42 30L-44 -28L-6 40L-12 -38L28 36L20 -36L56 22L52 -24"

pub type Exhibit {
  pub readonly plot: Plot,
  pub readonly lender: Int?,  // The marvel whose detail it's drawn with, besides its own.
  marvel: Marvel,
  lying: Stencil,
  standing: List<Stencil>,  // There's one for each of the marvel's pieces.
}

pub fn Exhibit.new(town: Town, index: Int, lender: Int? = none) -> Exhibit {
  marvel = Marvel(town, index, lender: lender)
  lying = Stencil(marvel.lying)
  standing = marvel.pieces.map(piece => Stencil(piece.sketch))
  Exhibit { plot: town.plots[index], lender, marvel, lying, standing }
}

pub fn Exhibit.frame(self) -> Frame {
  Frame.at(to_paper(@plot.center), scale: @plot.radius / 100.0)
}

pub fn Exhibit.draw(self, pen: Pen, frame: Frame, seconds: F64, opacity: F64 = 1.0) {
  pen.draw(@lying, frame, opacity: opacity)
  for i, piece in @marvel.pieces {
    pen.draw(@standing[i], piece.frame_at(seconds).within(frame), opacity: opacity)
  }
}

pub fn Exhibit.draw_folding(self, pen: Pen, fold: Fold, rung_at: F64) {
  frame = fold.paper().within(@frame())
  opacity = 1.0 - ease(fold.elapsed, fold_seconds - 0.2, 0.2)
  pen.draw(Stencil(fold.pleats()), frame, opacity: 0.8 * opacity * ease(fold.elapsed, 0.6, 0.35))
  pen.draw(@lying, frame, opacity: opacity)
  for i, piece in @marvel.pieces {
    hinge = fold.hinge(F64(i) / F64(@marvel.pieces.size))
    pen.draw(@standing[i], hinge.within(piece.frame_at(rung_at)).within(frame), opacity: opacity)
  }
}

pub fn Exhibit.draw_erased(self, pen: Pen, rung_at: F64) {
  _ = pen.use_frame(@frame())
  pen.stroke(Path2D(eraser_smudge), chalk, 13, opacity: 0.03)
  pen.draw_erased(@lying, @frame())
  for i, piece in @marvel.pieces {
    pen.draw_erased(@standing[i], piece.frame_at(rung_at).within(@frame()))
  }
}

pub fn Exhibit.caption(self, context: CanvasRenderingContext2D, note: Str) -> Caption {
  Caption {
    plot: @plot,
    dimension: @marvel.dimension,
    highlight: @marvel.highlight,
    newest: @marvel.newest,
    borrowed: @marvel.borrowed,
    label_width: small_print.width_of(context, @marvel.label.upper_ascii()),
    figure_width: figures.width_of(context, @marvel.figure),
    note_reach: note_reach(context, note),
  }
}

pub fn Exhibit.write(self, pen: Pen, placement: Placement, strength: F64) {
  if placement.figure is some(area) {
    Lettering { ..figures, strength }.write(pen, @marvel.figure, area.middle())
  }

  if placement.label is some(area) {
    text = @marvel.label.upper_ascii()
    Lettering { ..small_print, strength }.write(pen, text, area.middle() - Vector(0, 1))
  }
}
