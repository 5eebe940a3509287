// Feats of engineering.
import ./buildings { puff }
import ./landmarks { flag, turret }
import ./sketch { Sketch, circle, ellipse, fine, line, placed, repeated, shaded, solid, white }
import ./solids { Block, dome, drum, lattice, windows }

pub fn cable_car() -> Sketch {
  cabin = line("M0 0V-5")
    + solid("M-5 -5H5L6 -10L4 -14H-4L-6 -10Z")
    + white("M-4 -6.5h3.4v3h-3.8zM.6 -6.5H4l.4 3H.6z")
  lattice(5, 2, 34, 5)
    + placed(lattice(3, 1.5, 16, 3), 84, 70, 1)
    + line("M0 34L84 86")
    + [0.2, 0.5, 0.8].flat_map(share => placed(cabin, 84.0 * share, 34.0 + 52.0 * share, 1))
}

pub fn observatory() -> Sketch {
  drum(26, 26, 26)
    + placed(dome(26), 0, 26, 1)
    + solid("M-3 40L-40 76L-49 65L-10 33Z")
    + white("M-36 74l-5 5l-11 -13l5 -5z")
}

pub fn moon() -> Sketch {
  shaded(circle(0, 40, 40))
    + line(circle(-14, 54, 9) + circle(16, 30, 11) + circle(14, 62, 5) + circle(-18, 24, 5))
    + fine(ellipse(0, 40, 20, 40) + "M-48 40H48M0 -6V88")
}

pub fn steam() -> Sketch {
  line(repeated(3, i => "M{12.0 * i - 12.0} {4.0 - 8.0 * (i - 1.0).abs()}q-8 10 0 20t0 20t0 14"))
}

pub fn geyser() -> Sketch {
  drum(24, 18, 6)
    + shaded("M-3 6L-7 52H7L3 6Z")
    + fine("M-4 30Q-20 70 -30 30M4 30Q20 70 30 30M0 8V50")
    + solid(puff(0, 58, 14, 8, 8))
}

pub fn castle() -> Sketch {
  keep = Block { width: 50.0, depth: 32.0, height: 34.0, angle: -0.3 }
  battlements = solid(repeated(6, i => "M{i / 5.5} 1v.12h.09V1"))
  placed(turret(60), 6, 14, 1)
    + keep.flat_roof()
    + keep.walls(battlements + white("M.4 0v.35q.1 .25 .2 0V0z"), battlements)
    + placed(turret(40), -29, -4, 1)
    + placed(turret(40), 21, -13, 1)
}

// The near half of a wall that goes round a whole plot.
pub fn ramparts() -> Sketch {
  towers = [(-74.0, 0.0), (74.0, 0.0), (-58.0, -26.0), (58.0, -26.0), (-22.0, -40.0), (22.0, -40.0)]
  shaded("M-74 0A74 42 0 0 1 74 0v9A74 42 0 0 0 -74 9Z")
    + white("M-4 -42v4q4 7 8 0v-4z")
    + towers.flat_map(((x, y)) => placed(turret(36), x, y, 0.45))
}

pub fn airship() -> Sketch {
  solid("M-34 26L-52 40V4L-34 18ZM-10 8V0H10L14 8Z")
    + shaded(ellipse(0, 22, 48, 16))
    + fine(ellipse(0, 22, 48, 7) + repeated(3, i => "M{20.0 * i - 20.0} 7q6 15 0 30"))
}

pub fn tunnel() -> Sketch {
  shaded("M-26 0V14C-26 50 26 50 26 14V0Z")
    + solid("M-18 0V14C-18 39 18 39 18 14V0Z")
    + fine("M-11 4V14C-11 30 11 30 11 14V4M-5 8V14C-5 21 5 21 5 14V8M-18 0L-5 8H5L18 0")
}

pub fn headframe() -> Sketch {
  solid("M-14 0L-7 60H7L14 0Z")
    + lattice(14, 7, 60, 5)
    + line("M7 58L36 0")
    + white(puff(-32, 16, 9, 4, 7))
    + solid("M-44 16H-20L-23 4H-41Z" + circle(-37, 3, 3) + circle(-27, 3, 3))
}

pub fn winding_wheel() -> Sketch {
  solid(circle(0, 0, 13)) + line("M-13 0H13M0 -13V13M-9 -9L9 9M-9 9L9 -9")
}

pub fn viaduct() -> Sketch {
  shaded("M80 0V20H-80V0" + "h2v9c0 9 12 9 12 0v-9h2".repeat(10) + "Z") + fine("M-80 18H80")
}

pub fn train() -> Sketch {
  white(repeated(4, i => puff(17.0 * i - 40.0, 9, 5, 2.5, 6)))
    + solid(repeated(4, i => "M{17.0 * i - 47.0} 3h14v6h-14z") + "M21 3V16H29V11H38V17H42V11H44V3Z")
    + solid(repeated(11, i => circle(8.5 * i - 44.0, 2, 2)) + puff(31, 24, 8, 3, 7))
}

pub fn skyscraper(floors: Size) -> Sketch {
  tower = Block { width: 22.0, depth: 18.0, height: 7.0 * F64(floors) }
  crown = Block { width: 12.0, depth: 10.0, height: 10.0 }
  tower.walls(windows(4, floors), windows(3, floors))
    + tower.flat_roof()
    + placed(crown.walls([], []) + crown.pointed_roof(16), 0, tower.height, 1)
}

pub fn crane() -> Sketch {
  solid("M-4 0V80H4V0ZM-22 76H56V80H-22ZM-22 68h10v8h-10z")
    + lattice(4, 4, 80, 10)
    + line("M-22 80L0 94L56 80M0 80V94M44 76V54")
    + shaded("M44 54L34 40Q44 35 54 40Z")
}

pub fn pyramid() -> Sketch {
  courses = fine(repeated(7, i => "M{(i + 1.0) / 16.0} {(i + 1.0) / 8.0}H{1.0 - (i + 1.0) / 16.0}"))
  Block { width: 80.0, depth: 80.0, height: 0.0, angle: -0.6 }.pointed_roof(
    62,
    courses: courses + white("M.42 .84H.58L.5 1Z"),
  )
}

pub fn crown() -> Sketch {
  white(
    "M-20 0L-26 28L-12 14L0 34L12 14L26 28L20 0Q0 -5 -20 0Z"
      + circle(-27, 32, 3)
      + circle(0, 39, 3)
      + circle(27, 32, 3)
  )
}

pub fn tent() -> Sketch {
  Block { width: 50.0, depth: 40.0, height: 0.0, angle: 0.8 }.pitched_roof(30)
    + placed(flag(), 0, 30, 0.3)
}
