// Plain shapes with their hidden lines removed. Each stands on the origin.
import ../rules/vector { Vector }
import ./frame { Frame, tilt, to_paper }
import ./sketch { Sketch, disc, fine, framed, line, repeated, shaded, solid }

const square = "M0 0H1V1H0Z"
const triangle = "M0 0H1L.5 1Z"

// Maps a sketch of a unit square onto a face, unless that's turned away from the viewer.
fn face(start: Vector, end: Vector, up: Vector, sketch: Sketch) -> Sketch {
  if (end - start).turned_left().dot(up) <= 0.0 { return [] }
  framed(sketch, Frame { origin: start, right: end - start, up })
}

pub data Block { width: F64, depth: F64, height: F64, angle: F64 = -0.45 }

// The corners go counterclockwise from the front left, so the even sides are the wide ones.
fn Block.corner(self, index: Int, height: F64) -> Vector {
  (x, y) = [(-0.5, -0.5), (0.5, -0.5), (0.5, 0.5), (-0.5, 0.5)][index % 4]
  to_paper(Vector(x * @width, y * @depth).turned(@angle), height: height)
}

pub fn Block.walls(self, front: Sketch, side: Sketch) -> Sketch {
  [0, 1, 2, 3].flat_map(i => {
    wall = solid(square) + if i % 2 == 0 { copy front } else { copy side }
    face(@corner(i, 0), @corner(i + 1, 0), Vector(0, @height), wall)
  })
}

pub fn Block.flat_roof(self) -> Sketch {
  start = @corner(0, @height)
  face(start, @corner(1, @height), @corner(3, @height) - start, shaded(square))
}

pub fn Block.pitched_roof(self, rise: F64) -> Sketch {
  [0, 1, 2, 3].flat_map(i => {
    (start, end) = (@corner(i, @height), @corner(i + 1, @height))
    if i % 2 == 1 { return face(start, end, Vector(0, rise), solid(triangle)) }
    face(start, end, (@corner(i + 3, @height) - start) / 2.0 + Vector(0, rise), shaded(square))
  })
}

pub fn Block.pointed_roof(self, rise: F64, courses: Sketch = []) -> Sketch {
  [0, 1, 2, 3].flat_map(i => {
    (start, end) = (@corner(i, @height), @corner(i + 1, @height))
    slope = if i % 2 == 0 { shaded(triangle) } else { solid(triangle) }
    face(start, end, Vector(0, @height + rise) - start.toward(end, 0.5), slope + copy courses)
  })
}

// A grid of windows for a wall.
pub fn windows(columns: Size, rows: Size) -> Sketch {
  (across, up) = (1.0 / F64(columns), 1.0 / F64(rows))
  pane = "h{0.4 * across}v{0.42 * up}h{-0.4 * across}z"
  fine(repeated(columns, x => repeated(rows, y => "M{(x + 0.3) * across} {(y + 0.34) * up}{pane}")))
}

// A cylinder, or a cone if `top` is the smaller radius.
pub fn drum(base: F64, top: F64, height: F64) -> Sketch {
  side = solid("M{-top} {height}L{-base} 0A{base} {base * tilt} 0 0 1 {base} 0L{top} {height}Z")
  shading = fine(repeated(3, i => {
    rim = to_paper(Vector.polar(1.0, -0.5 - 0.25 * i))
    "M{rim.x * base} {rim.y * base}L{rim.x * top} {height + rim.y * top}"
  }))

  side + shading + solid(disc(0, height, top))
}

pub fn dome(radius: F64) -> Sketch {
  shell = shaded("M-1 0A1 {tilt} 0 0 1 1 0A1 1 0 0 1 -1 0Z")
  ribs =
    fine("M0 .85Q-.8 .6 -.75 -.38M0 .85Q-.3 .4 -.28 -.55M0 .85Q.3 .4 .28 -.55M0 .85Q.8 .6 .75 -.38")
  framed(shell + ribs, Frame.at(Vector {}, scale: radius))
}

// A braced steel tower, given its half width at the base and at the top.
pub fn lattice(base: F64, top: F64, height: F64, bays: Size) -> Sketch {
  (rise, taper) = (height / F64(bays), (top - base) / F64(bays))
  braces = repeated(bays, i => {
    (low, high, y) = (base + taper * i, base + taper * (i + 1.0), rise * i)
    "M{-low} {y}L{high} {y + rise}H{-high}L{low} {y}"
  })

  line("M{-base} 0L{-top} {height}H{top}L{base} 0") + fine(braces)
}

test "only the two walls that face the viewer are drawn" {
  block = Block { width: 4.0, depth: 2.0, height: 3.0, angle: each(-0.45, 1.0, 2.5, 4.0) }
  expect block.walls([], []).size == 2
}
