// Each of these is about 100 long, faces right, and floats on the origin.
import ./buildings { puff }
import ./sketch { Sketch, circle, fine, line, repeated, shaded, solid, white }
import ./solids { lattice }

fn wake() -> Sketch { fine("M-72 0H-50M-80 -4H-30M-20 -4H20M30 -4H46M-60 -8H-8") }

pub fn leaf() -> Sketch {
  solid("M-36 4Q-5 36 48 14Q10 -20 -36 4Z") + line("M-52 8L-36 4Q5 4 48 14")
}

pub fn rowboat() -> Sketch {
  shaded("M-46 17Q0 30 50 22Q0 2 -46 17Z")
    + solid("M-6 10L0 36H10L13 10Z" + circle(6, 43, 6))
    + solid("M-46 17L-42 1Q0 -7 34 2Q46 10 50 22Q0 4 -46 17Z")
    + line("M-3 47H15M4 31L-14 24L12 -12")
    + white("M9 -11l5 3l10 -12l-6 -4z")
    + fine("M-44 9Q0 -2 43 11")
}

pub fn ferry() -> Sketch {
  wake()
    + fine(puff(-20, 62, 7, 4, 6) + puff(-40, 68, 9, 5, 7))
    + solid("M-9 33L-11 53H-1L2 33Z")
    + white("M-10.4 47H-.1L.6 42H-9.9Z")
    + line("M22 34V52M22 52l-9 -2.5l9 -2.5")
    + solid("M-28 24V34H26L29 24ZM-41 12V24H35L39 12Z")
    + shaded("M-50 13H30L53 17L42 0H-45Z")
    + fine(repeated(9, i => "M{8.0 * i - 37.0} 16h5v5h-5z") + "M22 50L52 17")
    + fine(repeated(6, i => "M{8.0 * i - 23.0} 27h5v4h-5z"))
    + white(repeated(8, i => circle(10.0 * i - 36.0, 7, 1.3)))
}

pub fn warship() -> Sketch {
  wake()
    + lattice(4, 1, 46, 7)
    + line("M0 46V56M-8 40H8M28 14l15 5M19 19l14 6M-33 13l-14 5")
    + white("M0 56l-10 -2l10 -3z")
    + solid("M-20 16V29H-15V16ZM-12 16V31H-7V16ZM-3 16V29H8V23H11V16Z")
    + solid("M13 16v4h7l2 -4zM-25 9V16H22V9ZM24 9v6h7l3 -6zM-37 9l2 5h7v-5z")
    + shaded("M-52 9H30L56 13L46 0H-49Z")
    + fine("M0 50L55 13M0 50L-51 9M-1 26H7" + repeated(9, i => circle(5.0 * i - 21.0, 12.5, 0.8)))
}

pub fn submarine() -> Sketch {
  wake()
    + line("M3 20V32H8")
    + solid("M-9 5L-6 21H10V5Z")
    + shaded("M-50 0Q-30 9 10 8T48 0ZM-48 0l-2 12h4l7 -9")
}

pub fn tanker() -> Sketch {
  wake()
    + solid(
      "M-52 9V24H-48V30H-44V24H-38V9Z" + repeated(5, i => "M{16.0 * i - 33.0} 9c0 9 14 9 14 0")
    )
    + shaded("M-58 9H48L60 12L53 0H-55Z")
}

pub fn galleon() -> Sketch {
  sails = "M-33 26q7 12 0 26h17q7 -14 0 -26zM-10 20q8 14 0 30h24q8 -16 0 -30z"
    + "M-7 54q6 9 0 18h17q6 -9 0 -18zM19 23q7 12 0 25h17q7 -13 0 -25z"

  line("M-24 14V62M1 10V86M27 12V60M40 17L62 29")
    + fine("M62 29L27 60L1 80L-24 62L-45 26")
    + solid(sails)
    + white("M1 86h-15v-8h15zM27 60l-10 -2l10 -3z")
    + shaded("M-46 26H-33V19H-22V13H25V18H45Q42 4 30 0H-38Z")
    + white(repeated(6, i => "M{9.0 * i - 26.0} 5h3v3h-3z"))
}
