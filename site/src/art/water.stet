// The puddle, at every size.
import math { tau }
import ../rules/plot { Shape }
import ../rules/rumor { Stage }
import ../rules/vector { Vector }
import ./frame { to_paper }
import ./sketch { Sketch, fine, line, polygon, repeated, solid, through, wash }

const coast_points = 180

pub fn water(shape: Shape, stage: Stage) -> Sketch {
  shore = coast(shape, stage)
  wash(polygon(shore))
    + fine(polygon(shore.map(point => point * 0.93)) + waves(shape, stage))
    + (if stage >= 2 { cliffs(shore, 4.0 * F64(stage - 1)) } else { [] })
    + line(polygon(shore))
}

// It's always the same shape, but each telling adds more coves and headlands.
pub fn coast(shape: Shape, stage: Stage) -> List<Vector> {
  List.filled_by(coast_points, i => {
    angle = tau * F64(i) / F64(coast_points)
    coves = 1.5 + (11.0 * angle).sin() + 0.6 * (23.0 * angle).sin() + 0.4 * (47.0 * angle).sin()
    to_paper(Vector.polar(100.0 * shape.reach(angle) - 0.4 * F64(stage) * coves, angle))
  })
}

// Only the far shore's cliffs face the viewer. The near shore's are marked by ticks, as on a map.
fn cliffs(shore: [Vector], height: F64) -> Sketch {
  top = shore[..coast_points / 2 + 1]
  foot = List.filled_by(top.size, i => {
    drop = height * top[i].direction().y.abs().sqrt() * (1.0 + 0.08 * (2.3 * F64(i)).sin())
    top[i] - Vector(0, drop)
  })

  fissures =
    List.filled_by(top.size, i => through([top[i], top[i].toward(foot[i], 1.0 - 0.3 * F64(i % 3))]))
  ticks = shore[coast_points / 2..].map(point => through([point, point * 0.965]))
  solid(polygon(foot.reversed() + top)) + fine(fissures.join("") + ticks.join(""))
}

// The marks are spread evenly by the golden angle, like a sunflower's seeds.
fn waves(shape: Shape, stage: Stage) -> Text {
  count = 2 + 5 * stage * stage
  width = 9.0 / (1.0 + 0.7 * F64(stage))
  repeated(count, i => {
    angle = 2.39996 * i
    at = to_paper(Vector.polar(80.0 * shape.reach(angle) * ((i + 0.5) / F64(count)).sqrt(), angle))
    "M{at.x - width} {at.y}" + "q{width / 2.0} {-width / 2.0} {width} 0".repeat(2)
  })
}
