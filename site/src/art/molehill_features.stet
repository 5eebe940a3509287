// What the tellers have put on the molehill.
import ../rules/vector { Vector }
import ../stories/molehill { Detail }
import ./buildings { house, pine, puff }
import ./creatures { dragon, goat, mole, yeti }
import ./landforms { eruption, volcano }
import ./landmarks { flag, palace }
import ./loan { Loan }
import ./mountain { summit_height }
import ./piece { Feature, Piece, attachment, feature, piece, several }
import ./sketch { Sketch, circle, line, placed, solid, white }
import ./solids { drum }
import ./works

pub fn feature_for(detail: Detail) -> Feature {
  match detail {
    :daisy => feature("Daisy", [piece(daisy(), -44, -34, 1)])
    :flag => feature("Flag", [piece(flag(), 0, summit_height, 0.6, motion: :sway)])
    :goats =>
      feature("Goats, 3 no.", several(goat(), [(22, 28, -0.4), (-28, 0, 0.4), (34, -24, -0.4)]))
    :cable_car => attachment("Cable car", [piece(works.cable_car(), -72, -14, 0.9)])
    :yeti => feature("Yeti, adult", yeti_hunt())
    :observatory => feature("Observatory", [piece(works.observatory(), -26, 36, 0.6)])
    :moon =>
      feature("Moon, stuck", [piece(works.moon(), 20, 68, 0.8, motion: :bob, is_behind: true)])
    :steam => feature("Steam", [piece(works.steam(), 0, summit_height, 0.7, motion: :sway)])
    :geysers => feature(
      "Springs, medicinal",
      several(works.geyser(), [(50, -22, 0.7), (-58, -12, 0.5)], motion: :sway),
    )
    :eruption => attachment("Eruption, continuous", crater())
    :dragon => feature("Dragon, resident", [
      piece(dragon(), 68, 74, -0.68, motion: :sail),
      piece(dragon(), -56, 74, 0.3, motion: :sail),
    ])
    :hermit =>
      feature("Hermitage", [piece(placed(pine(1), -17, 2, 1) + house(22, 1, -0.4), -22, -4, 1.7)])
    :castle => feature("Castle, ancestral", [piece(works.castle(), 24, 26, 0.7)])
    :kingdom => feature("Seat of government", kingdom())
    :hole => feature("Hole", [piece(works.tunnel(), -6, -28, 0.9)])
    :mine => feature("Shaft no. 1", [
      piece(works.headframe(), 50, -24, 0.75),
      piece(works.winding_wheel(), 50, -24, 0.75, motion: :spin(64)),
    ])
    :railway => attachment("Bullion express", [
      piece(works.train(), 0, 18, 0.8, motion: :sail),
      piece(works.viaduct(), 0, -2, 1),
    ])
    :exchange => feature("Stock exchange", skyline())
    :mole => feature("Mole, to match", [piece(mole(), 36, -12, -0.8, motion: :sway)])
    :works => feature(
      "Phase two",
      several(works.crane(), [(-40, 36, 0.8), (56, 20, -0.65)])
        + several(mole(), [(-34, 4, 0.3), (6, 36, 0.28)], motion: :sway),
    )
    :pyramids => feature("Mole IX, the Great", royal_valley())
  }
}

// Most details travel as the one piece that their label points to.
pub fn loan_of(detail: Detail) -> Loan {
  pieces = feature_for(detail).pieces
  match detail {
    :moon | :dragon => Loan { pieces: pieces[..1], footing: :sky }
    :flag | :steam => Loan {
      pieces: [Piece { ..pieces[0], foot: Vector {} }],
      footing: :worn([(0, summit_height, 1), (-36, 36, -1)]),
    }
    :cable_car => Loan {
      pieces: [piece(works.cable_car(), 0, 0, 1)],
      footing: :worn([
        (-72, -14, 0.9), (72, -14, -0.9), (-30, -40, 0.6), (64, 8, -0.55), (-38, 42, 0.42),
      ]),
    }
    :goats => Loan { pieces: several(goat(), [(0, 48, 0.8), (-36, 0, 0.9), (36, -6, -0.9)]) }
    :yeti => Loan { pieces: [piece(yeti(), 0, 0, 1, motion: :sway)] }
    :eruption => Loan { pieces: [piece(volcano(), 0, 0, 1)] }
    :mine => Loan { pieces }
    :railway => Loan { pieces: [piece(works.viaduct(), 0, 0, 0.7), piece(works.train(), 0, 14, 1)] }
    :exchange => Loan {
      pieces: several(works.skyscraper(8), [(-24, 4, 1), (24, 4, 0.9)])
        + [piece(works.skyscraper(14), 0, 0, 1)],
    }
    else => Loan { pieces: pieces[..1] }
  }
}

fn daisy() -> Sketch {
  line("M0 0V30M0 6Q10 8 14 18") + solid(puff(0, 40, 9, 9, 7)) + white(circle(0, 40, 4))
}

fn yeti_hunt() -> List<Piece> {
  [piece(yeti(), 44, 34, 0.9, motion: :sway, is_behind: true)]
    + several(works.tent(), [(-16, -38, 0.22), (2, -44, 0.2), (18, -38, 0.22)])
}

fn crater() -> List<Piece> {
  lava = white(
    "M-11 14L-20 -12l3 -14l1 14L-7 6L-5 -24l3 -16l1 18L1 5L9 -8l6 -20l-2 20L11 14Q0 6 -11 14Z"
  )
  [
    piece(eruption(), 0, summit_height, 0.55, motion: :sway),
    piece(drum(15, 11, 15) + lava, 0, summit_height - 18.0, 1),
  ]
}

fn kingdom() -> List<Piece> {
  [piece(palace(), -14, 50, 0.5), piece(placed(works.ramparts(), 0, 30, 1), 0, -30, 1)]
    + several(works.airship(), [(-58, 88, 0.45), (54, 78, -0.34)], motion: :sail)
    + several(house(22, 2, 0.5), [
      (4, -12, 0.5), (22, -18, 0.5), (40, -4, 0.5), (-44, 4, 0.5), (-2, 12, 0.5),
    ])
}

fn skyline() -> List<Piece> {
  several(works.skyscraper(14), [(-52, 22, 0.75), (34, 30, 0.7), (-24, 44, 0.65)])
    + several(works.skyscraper(8), [
      (60, 20, 0.65), (-62, -18, 0.5), (-28, -34, 0.45), (20, -36, 0.5),
    ])
}

fn royal_valley() -> List<Piece> {
  [piece(mole() + placed(works.crown(), -2, 63, 0.6), 0, 70, 0.7)]
    + several(works.pyramid(), [(-56, -14, 0.55), (60, -14, 0.42), (18, -36, 0.4)])
}
