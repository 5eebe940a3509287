// Puts together the drawing of one version of the story.
import math { pi }
import ./frame { to_paper }
import ../rules/plot { Plot }
import ../rules/spread { truth }
import ../rules/town { Town }
import ../rules/vector { Vector }
import ./piece { Piece }
import ./sketch { Sketch, dashed, placed, polygon }
import ./water { coast, water }

// It measures from one point to another, along a line that's moved clear by `offset`.
pub data Dimension { from: Vector, to: Vector, offset: Vector }

// The thing that a rumor is about, without any of its details.
pub data Subject { lying: Sketch = [], standing: Sketch = [], outline: Text, dimension: Dimension }

pub data Marvel { lying: Sketch, pieces: List<Piece>, dimension: Dimension }

pub fn Marvel.new(town: Town, index: Int) -> Marvel {
  subject = subject_of(town, index)
  Marvel {
    lying: subject.lying + as_last_told(town, index),
    pieces: [],
    dimension: subject.dimension,
  }
}

// The outline of the version that this one grew from, to the same scale.
fn as_last_told(town: Town, index: Int) -> Sketch {
  if index == truth { return [] }
  source = town.version(index).source
  scale = town.plots[source].radius / town.plots[index].radius
  placed(dashed(subject_of(town, source).outline), 0, 0, scale)
}

fn subject_of(town: Town, index: Int) -> Subject {
  (plot, stage) = (town.plots[index], town.version(index).telling.stage)
  match town.spread.rumor {
    :puddle => Subject {
      lying: water(plot.shape, stage),
      outline: polygon(coast(plot.shape, stage)),
      dimension: width_of(plot),
    }
  }
}

// The line runs just south of the ring road.
fn width_of(plot: Plot) -> Dimension {
  south = 100.0 * (plot.shape.reach(-pi / 2.0) + 42.0 / plot.radius)
  Dimension {
    from: Vector(-100.0 * plot.shape.reach(pi), 0),
    to: Vector(100.0 * plot.shape.reach(0), 0),
    offset: to_paper(Vector(0, -south)),
  }
}
