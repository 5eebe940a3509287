// Puts together the drawing of one version of the story.
import math { pi }
import ./area { Area }
import ./bounds { at_rest, reach_of, reach_of_all }
import ./frame { to_paper }
import ../rules/measure { measurement }
import ../rules/plot { Plot }
import ../rules/spread { truth, usual_radius }
import ../rules/town { Town }
import ../rules/vector { Vector }
import ./loan { Loan, Sight }
import ./piece { Feature, Piece }
import ./puddle_features
import ./goose_features
import ./bird { standing_goose, goose_height, goose_outline, goose_parts }
import ./molehill_features
import ./mountain { mountain, mountain_outline, summit_height }
import ../rules/rumor { Detail }
import ./sketch { Sketch, dashed, fine, placed, polygon, wash }
import ./water { coast, water }

// It measures from one point to another, along a line that's moved clear by `offset`.
pub data Dimension { from: Vector, to: Vector, offset: Vector }

// The thing that a rumor is about, without any of its details.
pub data Subject {
  lying: Sketch = [],
  standing: Sketch = [],
  outline: Text,
  dimension: Dimension,
  outline_at: Vector = Vector {},  // Where the next version shows this one's outline.
  parts: List<Area> = [],          // What a loan shouldn't stand in front of.
}

// The label names the newest detail, and points to `highlight`.
pub data Marvel {
  lying: Sketch,
  pieces: List<Piece>,
  dimension: Dimension,
  figure: Text,
  label: Text,
  highlight: Vector,
  // What each piece of that detail takes up, starting with the highlighted one.
  newest: List<Area>,
  borrowed: Area?,
}

// It has the newest detail of the marvel at `lender` too, if the lie has brought that.
pub fn Marvel.new(town: Town, index: Int, lender: Int? = none) -> Marvel {
  subject = subject_of(town, index)
  features = town.version(index).details.map(feature_for)
  stage = town.version(index).telling.stage

  var details = List<Piece>()
  for debut, feature in features {
    details += aged(feature, F64(usual_radius[stage]) / F64(usual_radius[debut]))
  }

  details.sort_by(piece => -piece.foot.y)
  newest = features[stage].pieces[0]
  var borrowed: Area? = none
  if lender is some(other) {
    loan = loan_of(town.version(other).telling.adds)
    pieces = loan.settled_among(sights_for(loan, subject, details, features[stage]))
    borrowed = reach_of_all(pieces)
    details += pieces
  }

  Marvel {
    lying: subject.lying,
    pieces: details.filter(piece => piece.is_behind)
      + [Piece { sketch: subject.standing + as_last_told(town, index) }]
      + details.filter(piece => not piece.is_behind),
    dimension: subject.dimension,
    figure: measurement(town.version(index).centimeters),
    label: features[stage].label,
    highlight: newest.foot + Vector(0, 12.0 * newest.scale.abs()),
    newest: features[stage].pieces.map(reach_of),
    borrowed,
  }
}

// A loan should hide as little as it can of any detail, and least of all the one that's labeled.
fn sights_for(loan: Loan, subject: Subject, details: [Piece], newest: Feature) -> List<Sight> {
  body: List<Area> = if loan.footing is :worn(_) { [] } else { subject.parts }
  details.map(piece => Sight { area: at_rest(piece), worth: 1.0 })
    + newest.pieces.map(piece => Sight { area: reach_of(piece), worth: 1.5 })
    + [Sight { area: reach_of(newest.pieces[0]), worth: 16.0 }]
    + body.map(area => Sight { area, worth: 6.0 })
}

// An old detail goes on growing, but more slowly than its marvel, which leaves room for new ones.
fn aged(feature: Feature, growth: F64) -> List<Piece> {
  lag = if feature.is_attached { 1.0 } else { growth.pow(0.6) }
  feature.pieces.map(piece => Piece { ..piece, scale: piece.scale / lag })
}

fn feature_for(detail: Detail) -> Feature {
  match detail {
    :puddle(added) => puddle_features.feature_for(added)
    :molehill(added) => molehill_features.feature_for(added)
    :goose(added) => goose_features.feature_for(added)
  }
}

fn loan_of(detail: Detail) -> Loan {
  match detail {
    :puddle(added) => puddle_features.loan_of(added)
    :molehill(added) => molehill_features.loan_of(added)
    :goose(added) => goose_features.loan_of(added)
  }
}

// The outlines of all the versions that this one grew from, each inside the next.
fn as_last_told(town: Town, index: Int) -> Sketch {
  if index == truth { return [] }
  source = town.version(index).source
  scale = town.plots[source].radius / town.plots[index].radius
  Subject { outline, outline_at, .. } = subject_of(town, source)
  placed(
    wash(outline) + dashed(outline) + as_last_told(town, source),
    outline_at.x,
    outline_at.y,
    scale,
  )
}

fn subject_of(town: Town, index: Int) -> Subject {
  (plot, stage) = (town.plots[index], town.version(index).telling.stage)
  match town.spread.rumor {
    :puddle => Subject {
      lying: water(plot.shape, stage),
      outline: polygon(coast(plot.shape, stage)),
      dimension: width_of(plot),
    }
    :molehill => Subject {
      lying: lawn(plot),
      standing: mountain(stage),
      outline: mountain_outline,
      parts: [Area { low: Vector(-20, 50), high: Vector(20, summit_height) }],
      dimension: height_of(summit_height),
    }
    :goose => Subject {
      lying: lawn(plot),
      standing: standing_goose(stage),
      outline: goose_outline,
      outline_at: Vector(-38, -14),
      parts: goose_parts,
      dimension: height_of(goose_height),
    }
  }
}

// The line runs just south of the ring road.
fn width_of(plot: Plot) -> Dimension {
  south = 100.0 * (plot.shape.reach(-pi / 2.0) + 42.0 / plot.radius)
  Dimension {
    from: Vector(-100.0 * plot.shape.reach(pi), 0),
    to: Vector(100.0 * plot.shape.reach(0), 0),
    offset: to_paper(Vector(0, -south)),
  }
}

fn height_of(height: F64) -> Dimension {
  Dimension { from: Vector(56, 0), to: Vector(56, height), offset: Vector(42, 0) }
}

fn lawn(plot: Plot) -> Sketch {
  edge = polygon(coast(plot.shape, 0))
  wash(edge) + fine(edge)
}
