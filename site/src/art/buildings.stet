// The ordinary things in a town, at their true size.
import math { tau }
import ../rules/vector { Vector }
import ./sketch { Sketch, circle, fine, line, placed, repeated, shaded, solid, white }
import ./solids { Block, windows }

pub fn house(width: F64, floors: Size, angle: F64) -> Sketch {
  block = Block { width, depth: 14.0, height: 2.0 + 8.0 * F64(floors), angle }
  block.walls(windows(3, floors), windows(1, floors))
    + block.pitched_roof(8)
    + solid("M2 {block.height + 6.0}v6h2.5v-6z")
}

pub fn church() -> Sketch {
  nave = Block { width: 36.0, depth: 17.0, height: 16.0 }
  tower = Block { width: 12.0, depth: 12.0, height: 36.0 }
  lancets = fine(repeated(4, i => "M{0.1 + 0.23 * i} .25v.4l.05 .15l.05 -.15v-.4z"))
  belfry = fine("M.3 .7v.14l.2 .08l.2 -.08v-.14zM0 .62H1")
  placed(
    tower.walls(belfry, belfry) + tower.pointed_roof(28) + line("M0 64v7m-2.5 -2.5h5"),
    -21,
    6,
    1,
  )
    + nave.walls(lancets, fine("M.35 0v.5l.15 .2l.15 -.2V0"))
    + nave.pitched_roof(11)
}

pub fn bakery() -> Sketch {
  block = Block { width: 50.0, depth: 24.0, height: 36.0, angle: -0.2 }
  block.walls(shopfront(), windows(2, 2))
    + block.pitched_roof(13)
    + solid("M12 44v12h5v-12z")
    + fine("M14.5 58q-4 4 0 7t0 7M18 59q3 3 1 6")
}

fn shopfront() -> Sketch {
  sign = line(
    "M.12 .7v.2h.05q.07 -.05 0 -.095h-.05h.055q.075 -.05 0 -.105zM.25 .7l.05 .2l.05 -.2m-.085 .06h.07"
      + "M.4 .7v.2m.08 0l-.08 -.11m.02 .03l.065 -.12M.61 .7h-.075v.2h.075m-.075 -.095h.06"
      + "M.66 .7v.2h.05q.07 -.05 0 -.105h-.05h.04l.05 -.095M.79 .9l.045 -.1l.045 .1m-.045 -.1v-.1"
  )
  loaves = repeated(4, i => "M{0.1 + 0.135 * i} .14c0 .13 .11 .13 .11 0z")
  stripes = repeated(6, i => "M{i / 5.5} .62h.09l-.015 -.17h-.09z")
  sign
    + line("M.07 .11H.65V.45H.07ZM.74 0V.45H.92V0")
    + shaded(loaves)
    + solid("M0 .62H1l-.015 -.17h-1z")
    + white(stripes)
}

pub fn tree(size: F64) -> Sketch {
  placed(line("M0 0V8") + solid(puff(0, 13, 6, 6.5, 7)), 0, 0, size)
}

pub fn pine(size: F64) -> Sketch {
  placed(solid("M0 0V4H-6L-2 11H-4.5L0 22L4.5 11H2L6 4H0"), 0, 0, size)
}

// An oval with a scalloped edge, for leaves, smoke and revision clouds.
pub fn puff(x: F64, y: F64, across: F64, up: F64, lobes: Size) -> Text {
  step = tau / F64(lobes)
  "M{x + across} {y}" + repeated(lobes, i => {
    turn = Vector.polar(1.0, step * (i + 1.0)) - Vector.polar(1.0, step * i)
    chord = Vector(turn.x * across, turn.y * up)
    "a{0.58 * chord.length()} {0.58 * chord.length()} 0 0 1 {chord.x} {chord.y}"
  })
}

// Someone who's showing how big it was, with their hands `span` apart.
pub fn person(span: F64) -> Sketch {
  line("M-1.3 0V6M1.3 0V6M{-span / 2.0} 13.5V11.5L-2 12H2L{span / 2.0} 11.5V13.5")
    + solid("M-2.8 5.5L-1.8 13H1.8L2.8 5.5Z" + circle(0, 15.3, 2))
    + line("M-3 16.5H3")
}
