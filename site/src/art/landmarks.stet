// Buildings that only a rumor would pay for. Each is about 100 across or 100 high.
import ./sketch { Sketch, circle, fine, line, placed, repeated, shaded, solid, wash, white }
import ./solids { Block, dome, drum, lattice, windows }

pub const lamp_height = 82.0

pub fn lighthouse() -> Sketch {
  drum(22, 19, 7)
    + placed(drum(13, 8, 66), 0, 7, 1)
    + white("M-11.8 23Q0 10 11.8 23L11 34Q0 22 -11 34ZM-9.8 49Q0 38 9.8 49L9 60Q0 50 -9 60Z")
    + placed(drum(12, 12, 3), 0, 72, 1)
    + placed(drum(6, 6, 12), 0, 75, 1)
    + placed(drum(8, 0, 10), 0, 89, 1)
    + white(circle(0, lamp_height - 3.0, 2.6))
}

pub fn beam() -> Sketch { wash("M0 0L130 -18V18ZM0 0L-130 -18V18Z") }

pub fn flag() -> Sketch {
  line("M0 0V70") + white("M0 70q10 5 19 0t19 0v-22q-10 -5 -19 0t-19 0z")
}

pub fn bridge() -> Sketch {
  hangers = repeated(15, i => {
    x = 6.0 * i - 42.0
    "M{x} 15V{20.0 + 30.0 * (x / 48.0).powi(2)}"
  })

  pier = drum(7, 6, 4) + placed(lattice(3.5, 2, 48, 8), 0, 4, 1)
  placed(pier, -48, 0, 1)
    + placed(pier, 48, 0, 1)
    + fine(hangers)
    + line("M-100 15Q-66 22 -48 50Q0 -10 48 50Q66 22 100 15")
    + shaded("M-100 15H100V12H-100Z")
    + white(repeated(9, i => "M{21.0 * i - 88.0} 15.5h5v1.5h-1l-1 1h-2l-1 -1z"))
}

pub fn oil_rig() -> Sketch {
  deck = Block { width: 60.0, depth: 34.0, height: 6.0 }
  [-24.0, 0.0, 24.0].flat_map(x => placed(lattice(4, 4, 30, 4), x, -0.2 * x, 1))
    + placed(deck.walls(windows(8, 1), windows(4, 1)) + deck.flat_roof(), 0, 28, 1)
    + placed(lattice(10, 2, 58, 7), -6, 35, 1)
    + line("M20 32L40 62")
    + white("M40 62q-7 7 2 18q-1 -7 3 -10q1 -7 -5 -8z")
}

pub fn temple() -> Sketch {
  steps = Block { width: 88.0, depth: 58.0, height: 5.0, angle: 0.9 }
  hall = Block { width: 76.0, depth: 46.0, height: 32.0, angle: 0.9 }
  steps.walls([], [])
    + steps.flat_roof()
    + placed(hall.walls(columns(8), columns(5)) + hall.pitched_roof(14), 0, 5, 1)
}

fn columns(count: Size) -> Sketch {
  spacing = 1.0 / (F64(count) - 0.65)
  white(repeated(count, i => "M{i * spacing} 0h{0.35 * spacing}V.84h{-0.35 * spacing}z"))
    + line("M0 .84H1")
}

pub fn turret(height: F64) -> Sketch {
  drum(9, 8, height)
    + placed(drum(11, 0, 26), 0, height, 1)
    + placed(flag(), 0, height + 25.0, 0.2)
    + white("M-3 {height - 20.0}v7h2.5v-7z")
}

pub fn palace() -> Sketch {
  hall = Block { width: 86.0, depth: 50.0, height: 24.0, angle: -0.25 }
  placed(turret(62), -36, 20, 0.9)
    + placed(turret(62), 47, 8, 0.9)
    + hall.walls(columns(11), windows(4, 2))
    + hall.flat_roof()
    + placed(drum(20, 20, 16), 0, 24, 1)
    + placed(dome(22) + placed(flag(), 0, 19, 0.3), 0, 41, 1)
    + placed(turret(50), -48, -9, 0.9)
    + placed(turret(50), 36, -21, 0.9)
}

pub fn igloo() -> Sketch { dome(30) + solid("M0 -19v10q9 14 18 3v-11z") }

pub fn north_pole() -> Sketch {
  solid("M-3 0V90H3V0Z" + circle(0, 95, 6))
    + white(repeated(6, i => "M-3 {14.0 * i + 2.0}l6 5v7l-6 -5z"))
    + solid("M3 82H34L40 76L34 70H3Z")
    + line("M15 72v8l7 -8v8")
}
