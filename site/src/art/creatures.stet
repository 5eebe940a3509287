// Animals, real and reported. Each faces right.
import ./buildings { puff }
import ./sketch { Sketch, circle, ellipse, fine, line, placed, shaded, solid, white }

pub fn ripples(radius: F64) -> Sketch {
  fine(ellipse(0, 0, radius, 0.25 * radius) + ellipse(0, 0, 1.4 * radius, 0.4 * radius))
}

pub fn duck() -> Sketch {
  ripples(36)
    + solid(
      "M-20 0Q-34 8 -34 26Q-14 14 10 20Q0 44 18 46Q28 46 29 38L42 33L27 30Q22 26 27 18Q32 4 18 0Z"
    )
    + line("M-17 14Q0 0 13 13")
    + white(circle(20, 38, 2))
}

pub fn penguin() -> Sketch {
  shaded("M-14 0Q-18 30 -8 46Q-4 60 7 52L18 48L8 44Q18 24 10 3L17 0Z")
    + white("M0 3Q-5 26 6 42Q15 24 8 3Z")
    + line("M-6 36L-20 16")
}

pub fn fin() -> Sketch {
  ripples(28) + shaded("M-20 0Q-8 16 -16 40Q16 30 20 0Q0 -4 -20 0Z")
}

pub fn serpent() -> Sketch {
  hump = solid("M-13 14l-2 8l7 -1l3 8l5 -5l6 5l2 -8l7 1l-2 -8")
    + shaded("M-15 0C-15 32 15 32 15 0H6C6 17 -6 17 -6 0Z")
    + fine("M-21 -3H21")

  placed(hump, -38, 0, 0.75)
    + placed(hump, -4, 0, 1)
    + placed(ripples(12), 28, 0, 1)
    + shaded("M21 0C24 24 10 44 20 62Q28 74 44 67L57 61Q57 53 36 55C26 50 39 24 35 0Z")
    + shaded("M-62 0Q-64 10 -72 17Q-57 13 -55 0Z")
    + line("M27 68l-3 8M33 69v8M44 59L56 59")
    + white(circle(38, 63, 1.6))
}

pub fn whale() -> Sketch {
  fine("M-60 -3H60M-40 -7H36")
    + line("M26 33V48Q24 62 12 56M26 48Q28 64 41 56M26 48V64")
    + shaded(
      "M50 0Q54 32 24 31C0 30 -20 6 -34 10Q-41 14 -41 23Q-30 26 -28 38Q-40 37 -44 30Q-50 37 -61 35Q-58 25 -48 23Q-50 6 -40 0Z"
    )
    + line("M50 8Q32 3 22 10M10 8Q6 0 -2 2")
    + white(circle(24, 16, 1.8))
}

pub fn kraken() -> Sketch {
  ripples(32)
    + shaded("M-27 0Q-18 10 -23 24C-46 84 46 84 23 24Q18 10 27 0Q0 -8 -27 0Z")
    + fine("M-12 34Q-20 58 0 69Q20 58 12 34M0 36V69M-27 46Q0 34 27 46M-21 60Q0 52 21 60")
    + solid(circle(-11, 19, 7) + circle(11, 19, 7))
    + white(ellipse(-10, 18, 4, 1.6) + ellipse(10, 18, 4, 1.6))
    + line("M-19 29L-4 24M19 29L4 24")
}

pub fn tentacle() -> Sketch {
  suckers = [(3.0, 8.0), (2.0, 18.0), (-1.0, 28.0), (-4.0, 38.0), (-7.0, 48.0), (-8.0, 58.0)]
  ripples(13)
    + shaded(
      "M-8 0C-4 26 -24 52 -12 74C-2 90 22 84 20 68C18 58 6 60 8 68C10 63 16 65 15 71C12 80 -2 78 -4 66C-6 48 14 26 8 0Z"
    )
    + fine(suckers.map(((x, y)) => circle(x, y, 1.8)).join(""))
}

pub fn goat() -> Sketch {
  line("M-20 0V22M-13 0L-15 22M10 0V22M17 0L15 22M22 56Q16 72 4 64M26 56Q24 76 10 72")
    + white("M-24 20V36L-30 44L-18 39H10L19 56H28L39 46L35 42L33 34L29 42H26L19 20Z")
}

pub fn mole() -> Sketch {
  paw = solid("M0 0L10 12L9 5L17 7L12 1L19 -1L11 -4L15 -10L0 -6Z")
  shaded("M-26 0C-32 40 -20 68 4 66Q18 64 36 52Q24 44 23 34L26 0Q0 -10 -26 0Z")
    + placed(paw, 20, 22, 1)
    + placed(paw, -20, 22, -1)
    + white(circle(36, 52, 4))
    + line("M6 54q4 -4 8 0")
    + fine("M28 50L40 40M26 49L32 36M29 56L40 66")
    + solid(puff(0, -2, 32, 5, 12))
}

pub fn yeti() -> Sketch {
  shaded(
    "M-26 0l-4 12l4 -2l-5 16l4 -3l-2 18l-14 4l4 2l-12 10h5l-6 16l4 -2l0 14l4 -5l3 6l2 -7l5 3l-1 -16l14 -8"
      + "l-1 14l3 -2l2 14l4 -4l5 10l4 -5l5 7l4 -7l5 5l4 -10l4 4l2 -14l3 2l-1 -14"
      + "l14 8l-1 16l5 -3l2 7l3 -6l4 5v-14l4 2l-6 -16h5l-12 -10l4 -2l-14 -4l-2 -18l4 3l-5 -16l4 2l-4 -12Z"
  )
    + solid(ellipse(0, 70, 13, 13))
    + white(circle(-5, 74, 1.8) + circle(5, 74, 1.8) + "M-7 66l2 -5l2 5h6l2 -5l2 5v1h-14z")
    + line("M-9 79L-2 76M9 79L2 76")
    + fine("M-12 46l3 -6l3 6M4 44l3 -6l3 6M-4 32l3 -6l3 6")
}

pub fn dragon() -> Sketch {
  wing = "M8 14L2 48L-40 66Q-28 54 -36 44Q-22 42 -26 30Q-14 30 -12 14Z"
  solid("M6 14L22 50L-2 74Q0 50 -8 14Z")
    + line("M-10 4l-6 -10l6 -3M12 6l4 -9l6 1")
    + shaded(
      "M-66 20Q-50 -10 -22 4Q10 -8 24 12Q30 28 38 26L52 20L43 29L55 30L42 38L30 48L33 38Q22 36 15 19Q0 22 -22 12Q-48 2 -63 22l5 3l-13 6l1 -14Z"
    )
    + solid(wing)
    + fine("M2 48L-36 44M2 48L-26 30M2 48L-12 14")
    + white(circle(39, 34, 1.3) + "M52 25Q68 28 86 14L74 16L82 4L70 10L70 0Q62 18 52 25Z")
}
