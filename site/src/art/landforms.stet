// Rock, ice and earth.
import math { tau }
import ../rules/vector { Vector }
import ./buildings { puff }
import ./frame { to_paper }
import ./sketch {
  Sketch, circle, disc, facet, fine, line, placed, polygon, shaded, solid, through, wash, white,
}

// A heap of triangles, 100 in radius, as a surveyor would model it.
pub data Crag {
  height: F64,
  sides: Size = 9,
  levels: Size = 3,
  steepness: F64 = 1.1,  // Under 1 it's a dome, and over 1 it's a spire.
  summit: F64 = 0.0,     // The radius of a crater or a flat top.
  roughness: F64 = 0.2,
  snowy_levels: Size = 0,
}

fn Crag.point(self, level: Int, side: Int) -> Vector {
  share = F64(level) / F64(@levels)
  turn = F64(side % @sides)
  noise = (12.9898 * turn + 78.233 * F64(level) + 3.7 * turn * turn).sin()
  radius =
    @summit + (100.0 - @summit) * (1.0 - share).pow(@steepness) * (1.0 - @roughness * noise.abs())
  lift = @roughness * noise * share * (1.0 - share)
  angle = tau * (turn + F64(level) / 2.0) / F64(@sides)
  to_paper(Vector.polar(radius, angle), height: @height * (share + lift))
}

// The triangles between one level and the next that face the viewer.
fn Crag.band(self, level: Int) -> List<List<Vector>> {
  var triangles = List<List<Vector>>()
  for i in 0..@sides {
    triangles.push([@point(level, i), @point(level, i + 1), @point(level + 1, i)])
    triangles.push([@point(level + 1, i + 1), @point(level + 1, i), @point(level, i + 1)])
  }

  triangles.filter(
    corners => (corners[1] - corners[0]).turned_left().dot(corners[2] - corners[0]) > 0.0
  )
}

pub fn Crag.sketch(self) -> Sketch {
  var sketch: Sketch = [], triangles = List<List<Vector>>()
  for level in 0..@levels {
    band = @band(level)
    triangles.extend(band)
    lit = band.filter(is_lit).map(corners => polygon(corners)).join("")
    sketch += facet(band.map(corners => polygon(corners)).join(""))
    sketch += if level >= @levels - @snowy_levels { white(lit) } else { wash(lit) }
  }

  sketch + line(skyline(triangles))
}

// The edges that have a visible triangle on one side only.
fn skyline(triangles: [List<Vector>]) -> Text {
  edges = triangles.flat_map(corners => [0, 1, 2].map(i => (corners[i], corners[(i + 1) % 3])))
  edges.filter(((a, b)) => not edges.has((b, a))).map(((a, b)) => through([a, b])).join("")
}

// The light comes from the left, where a level's edge slopes down toward the viewer.
fn is_lit(corners: List<Vector>) -> Bool {
  edge = corners[1] - corners[0]
  edge.x * edge.y < 0.0
}

pub fn iceberg() -> Sketch {
  Crag { height: 170.0, sides: 7, roughness: 0.4, snowy_levels: 1 }.sketch()
}

pub fn floe() -> Sketch {
  solid("M-50 2v-6l20 -12l38 -3l32 7l10 12v6z")
    + shaded("M-50 2l20 -12l38 -3l32 7l10 12l-18 11l-30 4l-36 -6z")
}

pub fn island() -> Sketch {
  fronds = "M6 56Q-14 70 -26 46Q-10 58 6 56Q-10 52 -12 36Q0 46 6 56Q14 44 26 38Q24 54 6 56"
    + "Q24 60 38 50Q26 72 6 56Q8 68 -2 76Q-2 64 6 56Z"

  shaded("M-44 0Q0 -18 44 0Q0 30 -44 0Z") + solid("M-5 8Q-5 36 5 56H8Q1 34 2 8Z") + solid(fronds)
}

pub fn eruption() -> Sketch {
  line("M-6 0Q-20 40 -44 14M6 0Q22 44 48 18M-3 0Q-8 30 -14 40M3 0Q8 30 16 42")
    + solid(puff(14, 74, 42, 14, 12))
    + shaded(puff(2, 50, 24, 12, 9))
    + solid(puff(0, 28, 11, 9, 7))
    + white(circle(-46, 11, 2.5) + circle(50, 15, 2.5) + circle(34, 40, 1.5))
}

pub fn volcano() -> Sketch {
  Crag { height: 110.0, sides: 12, levels: 4, summit: 16.0 }.sketch()
    + solid(disc(0, 110, 16))
    + placed(eruption(), 0, 108, 1.1)
}
