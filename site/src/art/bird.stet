// The goose, and the things that it's said to wear. They're all in the goose's own coordinates.
import ../rules/rumor { Stage }
import ../rules/vector { Vector }
import ./area { Area }
import ./piece { turned }
import ./sketch { Sketch, circle, fine, framed, line, placed, repeated, shaded, solid, white }
import ./solids { Block, windows }

pub const goose_height = 116.0

const neck = "C20 60 18 78 19 98C19 121 43 121 47 109L46 101C37 100 33 96 35 84C37 70 45 60 44 48"

pub const goose_outline =
  "M-62 66C-42 57 -20 68 6 62{neck}C42 18 -8 13 -34 32C-48 42 -58 52 -62 66Z"

// Boxes round its body, its neck and head, and its legs.
pub const goose_parts: List<Area> = [
  Area { low: Vector(-58, 20), high: Vector(44, 62) },
  Area { low: Vector(18, 62), high: Vector(56, 116) },
  Area { low: Vector(-12, -8), high: Vector(28, 20) },
]

// The larger it's said to be, the more thoroughly it has been surveyed.
pub fn standing_goose(stage: Stage) -> Sketch {
  leg = shaded("M-2 26L-3 12L-2 1L-5 -1L12 -7L12 -3L18 -1L13 1L14 4L1 2L0 12L3 26Z")
  placed(leg, 10, 4, 1)
    + placed(leg, -6, -2, 1)
    + solid(goose_outline)
    + (if stage >= 2 { sections() } else { [] })
    + shaded("M24 48C14 62 -20 58 -52 56C-32 30 14 22 24 48Z")
    + fine(feathers(stage))
    + face(stage)
}

fn face(stage: Stage) -> Sketch {
  white("M46 110.5L63 101.5Q56 99.5 45 100.5Q43 106 46 110.5Z" + circle(36, 108, 1.7))
    + line(if stage >= 2 { "M31 113L41 109.5" } else { "" })
}

fn neck_rings() -> Sketch {
  fine("M19 96q7 -4 16 -2M18.5 88q8 -4 16 -1M18 80q9 -4 18 -1M16.5 72q11 -6 23 -2")
}

fn sections() -> Sketch {
  neck_rings() + fine(
    "M13 64Q28 52 43 58M24 48Q36 42 43 43M21 41Q30 36 33 29M10 34Q14 28 13 22M-6 33Q-4 27 -6 22M-23 37Q-21 31 -23 26"
  )
}

fn feathers(stage: Stage) -> Text {
  quills =
    repeated(3, i => "M{8.0 * i - 44.0} {53.0 - 6.0 * i}Q-20 {50.0 - 6.0 * i} -10 {52.0 - 6.0 * i}")
  quills + repeated(
    stage,
    column => repeated(3, row => "M{16.0 - 6.0 * column} {54.0 - 5.5 * row}q-6 -2.5 0 -5"),
  )
}

// It grows from the origin, and leans back by `angle`.
pub fn spare_head(angle: F64) -> Sketch {
  framed(placed(solid("M6 50V62{neck}Z") + neck_rings() + face(4), -26, -54, 1), turned(angle))
}

pub fn saddle() -> Sketch {
  line("M0 0V-26l-3 -6h6l-3 6") + white("M-15 7Q0 -2 13 7L11 -3L8 -14H-8L-12 -3Z")
}

pub fn howdah() -> Sketch {
  cabin = Block { width: 36.0, depth: 16.0, height: 15.0, angle: -0.25 }
  cabin.walls(windows(5, 1), windows(2, 1)) + cabin.pointed_roof(12)
}

pub fn ladder() -> Sketch {
  line("M0 0L14 72M5 0L19 72") + fine(repeated(17, i => "M{0.78 * (i + 1.0)} {4.0 * (i + 1.0)}h5"))
}

pub fn helmet() -> Sketch {
  shaded("M-18 -2L-13 1C-12 16 12 16 13 1L18 -2Z") + white("M-2 12L0 21L2 12Z")
}

pub fn top_hat() -> Sketch {
  shaded("M-15 0V2H-8L-10 20H10L8 2H15V0Z") + white("M-8 2H8V6H-8Z")
}

pub fn chain_of_office() -> Sketch {
  line(
    repeated(7, i => circle(3.4 * i - 20.0, 19.0 - 4.0 * i + 0.32 * i * i, 2))
      + circle(4, 11, 2)
      + circle(4, 15, 2)
  )
    + solid(circle(0, 0, 6.5))
    + white(circle(0, 0, 4))
}
