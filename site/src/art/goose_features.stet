// What the tellers have added to the goose.
import ../stories/goose { Detail }
import ./buildings { church, house, person, puff, tree }
import ./bird {
  chain_of_office, standing_goose, helmet, howdah, ladder, saddle, spare_head, top_hat,
}
import ./landmarks { beam, flag, palace, temple }
import ./loan { Loan }
import ./piece { Feature, Piece, attachment, feature, piece, several }
import ./sketch {
  Sketch, circle, dashed, disc, ellipse, fine, line, placed, repeated, shaded, solid, wash, white,
}
import ./solids { dome, drum, lattice }
import ./works

pub fn feature_for(detail: Detail) -> Feature {
  match detail {
    :bun => feature("Bun", [piece(solid("M-20 0C-24 26 24 26 20 0Q0 -6 -20 0Z"), 44, -6, 0.6)])
    :saddle => attachment("Saddle", [piece(saddle(), -8, 63, 1)])
    :howdah => attachment("Upper deck, seats 40", [
      piece(howdah(), -4, 62, 0.9), piece(ladder(), -38, -10, 1),
    ])
    :village => attachment("Upper Goose, pop. 300", village())
    :city => attachment("Central business district", city())
    :airfield => feature("Air traffic control", airfield())
    :rocket => attachment("Boosters, 2 no.", launch_site())
    :postman => feature("Postman", [piece(postman(), 62, -18, 0.55, motion: :bob)])
    :cordon => attachment(
      "Do not cross",
      [piece(cordon(), 0, -40, 1)] + several(person(12), [(-44, -38, 1), (30, -44, 1)]),
    )
    :army => attachment(
      "Front line",
      several(cannon(), [(-60, -12, 0.4), (-34, -28, 0.4), (70, 4, -0.35)])
        + [piece(helmet(), 33, 113, 1), piece(works.tent(), -66, 14, 0.4)],
    )
    :heads => attachment("Heads, additional", [
      piece(spare_head(0.1), -12, 58, -1, motion: :sway, is_behind: true),
      piece(spare_head(-0.7), 25, 47, 1, motion: :sway, is_behind: true),
    ])
    :honk => attachment("Honk, 140 dB", [piece(honk(), 64, 100, 1, motion: :bob)])
    :windmills => feature(
      "Prevailing goose",
      windmill(-62, -8, 0.6) + windmill(-28, -34, 0.45) + windmill(68, 8, 0.5),
    )
    :weather => feature("Deep depression", weather())
    :egg => feature("Egg, serves 60", [piece(solid(egg), -52, -14, 0.8)])
    :gold => feature("24 carat", several(solid(egg) + white(egg), [
      (-34, -28, 0.45), (-16, -34, 0.45), (2, -38, 0.45),
    ]))
    :bank => feature("Head office", [piece(temple(), 50, -20, 0.55)])
    :exchange => attachment("Goose futures", exchange())
    :followers => feature(
      "Party members",
      several(
        standing_goose(0),
        [(-34, -34, 0.22), (-6, -40, 0.22), (22, -38, 0.22)],
        motion: :bob,
      ),
    )
    :mayor => attachment(
      "Chain of office",
      [piece(chain_of_office(), 37, 52, 1)]
        + several(flag(), [(-74, 0, 0.4), (72, -10, 0.4)], motion: :sway),
    )
    :emperor => attachment("Imperial crown", empire())
  }
}

// What one goose wore, the next one wears too. Most other details travel as the one piece that
// their label points to.
pub fn loan_of(detail: Detail) -> Loan {
  pieces = feature_for(detail).pieces
  match detail {
    :saddle => worn([piece(saddle(), 0, 0, 1)], [(-8, 63, 1)])
    :howdah => worn([piece(howdah(), 0, 0, 0.9)], [(-4, 62, 1), (-42, 60, 1)])
    :village => worn(hamlet(), [(-24, 60, 1), (-42, 60, 0.9), (-12, 28, 1), (10, -44, 0.9)])
    :city => worn(downtown(), [(-24, 62, 1), (-50, 60, 0.75), (-10, 26, 0.7), (-40, -24, 0.8)])
    :rocket => worn(several(booster(), [(-14, 2, 0.7), (10, 0, 0.6)]), [
      (-16, 6, 1), (-42, -28, 0.75), (14, -6, 0.8),
    ])
    :heads => worn(
      [-0.5, -1.15].map(angle => piece(spare_head(angle), 0, 0, 1, motion: :sway, is_behind: true)),
      [(28, 42, 1), (-30, 52, -0.9)],
    )
    :honk => worn([piece(honk(), 0, 0, 1, motion: :bob)], [(64, 100, 1)])
    :mayor => worn([piece(chain_of_office(), 0, 0, 1)], [(37, 52, 1)])
    :emperor => worn([piece(works.crown(), 0, 0, 0.5)], [(32, 115, 1), (32, 124, 1)])
    :weather => Loan { pieces: pieces[..1], footing: :sky }
    :cordon => Loan {
      pieces: several(barrier(), [(-22, 4, 1), (0, 0, 1), (22, 4, 1)])
        + [piece(person(12), 0, 10, 1.2)],
    }
    :army => Loan { pieces: several(cannon(), [(-30, 20, 0.9), (20, 0, 1)]) }
    :airfield | :windmills => Loan { pieces: pieces[..2] }
    :gold | :followers => Loan { pieces }
    :exchange => Loan {
      pieces: [piece(works.skyscraper(8) + placed(top_hat(), 0, 66, 1.5), 0, 0, 1)],
    }
    else => Loan { pieces: pieces[..1] }
  }
}

fn worn(take pieces: List<Piece>, take places: List<(F64, F64, F64)>) -> Loan {
  Loan { pieces, footing: :worn(places) }
}

fn hamlet() -> List<Piece> {
  [piece(church(), 2, 3, 0.5)] + several(house(22, 1, -0.4), [(-18, -2, 0.46), (18, -2, 0.46)])
}

fn downtown() -> List<Piece> {
  several(works.skyscraper(14), [(0, 3, 0.5), (-14, 1, 0.38)])
    + [piece(works.skyscraper(8), 13, 0, 0.48)]
}

const egg = "M0 0C-26 0 -18 46 0 46C18 46 26 0 0 0Z"

fn village() -> List<Piece> {
  [piece(church(), -32, 63, 0.5), piece(tree(1), -58, 64, 0.5)] + several(house(22, 1, -0.4), [
    (-50, 59, 0.42), (-34, 48, 0.42), (-16, 40, 0.42), (4, 40, 0.42),
  ])
}

fn city() -> List<Piece> {
  several(works.skyscraper(14), [(-24, 65, 0.5), (-46, 64, 0.38), (-8, 65, 0.42)])
    + several(works.skyscraper(8), [(8, 64, 0.42), (-35, 65, 0.55), (30, 42, 0.24), (-6, 30, 0.2)])
    + several(house(22, 2, 0.5), [(27, 68, 0.3), (27, 80, 0.3), (26, 92, 0.3), (32, 116, 0.34)])
    + [piece(works.airship(), 72, 72, -0.34, motion: :sail)]
}

fn airfield() -> List<Piece> {
  tower = drum(8, 6, 50) + placed(drum(10, 15, 13), 0, 50, 1) + line("M0 63V80")
  runway = solid("M-62 4L-54 -8L54 -4L58 7Z") + dashed("M-50 -2L50 1.5")
  [
    piece(tower, -70, -2, 0.6),
    piece(beam(), -70, -2, 0.6, motion: :sweep(80)),
    piece(runway, 0, -30, 1),
  ]
}

fn booster() -> Sketch {
  white("M-5 12Q-8 2 0 -12Q8 2 5 12Z")
    + shaded("M-8 34L-17 10L-6 15H6L17 10L8 34Z")
    + solid("M-8 12V76Q-7 88 0 98Q7 88 8 76V12Z")
    + white("M-8 64h8v6h8v6h-8v-6h-8z")
}

fn launch_site() -> List<Piece> {
  several(booster(), [(-30, 12, 0.8), (-2, 8, 0.6)])
    + several(solid(puff(0, 0, 20, 6, 9)), [(-34, -4, 0.9), (0, -8, 0.8)], motion: :sway)
    + [
      piece(wash(circle(0, 0, 27)) + line(circle(0, 0, 27) + "M8 21Q17 17 21 8"), 39, 106, 1),
      piece(lattice(6, 4, 84, 12) + line("M-4 70H-36v-3H-4M-5 44H-30v-3H-5"), 74, 4, 1),
      piece(works.moon(), -56, 98, 0.36, motion: :bob),
    ]
}

fn postman() -> Sketch {
  line("M-20 8L-8 14L0 28L14 20L14 2h6M-16 40L-8 52L6 50L16 44L26 54M4 66H22")
    + shaded("M-6 28L2 52L11 50L5 26Z" + circle(11, 61, 7))
    + white("M-30 56l10 4l-2 6l-10 -4zM-16 72l10 -3l2 6l-10 3z")
}

fn barrier() -> Sketch {
  line("M-7 0V8M7 0V8")
    + solid("M-10 5H10V9H-10Z")
    + white(repeated(3, i => "M{6.0 * i - 9.0} 5h3l3 4h-3z"))
}

fn cordon() -> Sketch {
  [-66.0, -46.0, -23.0, 0.0, 23.0, 46.0, 66.0].flat_map(
    x => placed(barrier(), x, x * x / 240.0, 0.9)
  )
}

fn cannon() -> Sketch {
  line("M0 12L-30 0")
    + shaded("M-14 14Q-18 4 -6 4L30 36L24 43Z")
    + solid(puff(42, 54, 9, 6, 7))
    + placed(works.winding_wheel(), 0, 11, 0.85)
}

fn honk() -> Sketch {
  line(
    repeated(
      4,
      i => "M{4.0 + 6.0 * i} {4.0 + 4.0 * i}q{3.0 + 2.0 * i} {-4.0 - 4.0 * i} 0 {-8.0 - 8.0 * i}",
    )
  )
}

fn windmill(x: F64, y: F64, scale: F64) -> List<Piece> {
  mill = drum(15, 9, 46) + placed(dome(10), 0, 46, 1)
  sails = shaded("M0 0H36v9H8V0M0 0V36h-9V8H0M0 0H-36v-9H-8V0M0 0V-36h9V-8H0")
  [piece(mill, x, y, scale), piece(sails, x, y, scale, motion: :spin(46))]
}

fn weather() -> List<Piece> {
  storm = dashed(repeated(8, i => "M{8.0 * i - 28.0} 0l-10 -38"))
    + white("M6 -6L-4 -28H3L-4 -50L14 -22H7L15 -6Z")
    + shaded(puff(0, 8, 36, 11, 11))

  tornado = line(
    repeated(11, i => ellipse(5.0 * (0.6 * i).sin(), 5.0 * i, 1.5 + 0.16 * i * i, 0.8 + 0.35 * i))
  )
  several(storm, [(-38, 108, 0.85), (74, 76, 0.5)], motion: :sail)
    + [piece(tornado, 30, -36, 0.9, motion: :sway)]
}

fn exchange() -> List<Piece> {
  towers = [(-70.0, 6.0, 0.7), (-42.0, 30.0, 0.8), (-12.0, 38.0, 0.65), (64.0, 16.0, 0.6)]
  towers.map(((x, y, scale)) => piece(works.skyscraper(14), x, y, scale, is_behind: true))
    + [piece(top_hat() + line(circle(3, -7, 4.5) + "M0 -10Q-14 -24 -4 -36"), 33, 115, 1)]
}

fn empire() -> List<Piece> {
  [
    piece(works.crown(), 32, 115, 0.5),
    piece(palace(), -20, 64, 0.55),
    piece(placed(works.ramparts(), 0, 44, 1), 0, -48, 1.05),
  ] + several(works.airship(), [(-64, 112, 0.34), (74, 72, -0.3)], motion: :sail)
}
