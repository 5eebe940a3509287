// What the tellers have put in the puddle.
import ../stories/puddle { Detail }
import ./boats { ferry, galleon, leaf, rowboat, submarine, tanker, warship }
import ./buildings { church }
import ./creatures { duck, fin, kraken, penguin, ripples, serpent, tentacle, whale }
import ./landforms { floe, iceberg, island, volcano }
import ./landmarks {
  beam, bridge, igloo, lamp_height, lighthouse, north_pole, oil_rig, palace, temple, turret,
}
import ./loan { Loan }
import ./piece { Feature, Piece, attachment, feature, piece, several, turned }
import ./sketch { Sketch, framed, placed }
import ./solids { drum }

pub fn feature_for(detail: Detail) -> Feature {
  match detail {
    :leaf => feature("Leaf", [piece(leaf(), -8, -34, 0.55, motion: :bob)])
    :rowboat => feature("Rowboat, seats 1", [piece(rowboat(), -38, -14, 0.6, motion: :bob)])
    :ferry => feature("Ferry, 400 passengers", [piece(ferry(), 30, -16, 0.62, motion: :sail)])
    :lighthouse => feature("Lighthouse, second class", lit_lighthouse(-52, 20, 0.6))
    :navy => feature("Home fleet", navy())
    :bridge => attachment("Toll bridge, six lanes", [piece(bridge(), 0, 8, 0.86)])
    :oil_field => feature("Proven reserves", oil_field())
    :fin => feature("Something", [piece(fin(), -38, -16, 0.7, motion: :sail)])
    :serpent => feature("Monster, typical", [piece(serpent(), 34, -20, 0.66, motion: :sway)])
    :whale => feature("Whales, 2 no.", [
      piece(whale(), -46, 6, 0.44, motion: :bob),
      piece(whale(), 44, 16, -0.32, motion: :bob),
    ])
    :kraken => feature("Kraken, upper part", kraken_with_ship())
    :spire => feature("Church, submerged", [piece(ripples(26) + church(), 38, -16, 1)])
    :temple => feature("Temple, Doric", [piece(ripples(50) + temple(), -46, 8, 0.5)])
    :atlantis => feature("Lost city, found", atlantis())
    :duck => feature("Duck, 1 no.", [piece(duck(), -38, -16, 0.6, motion: :bob)])
    :penguins => feature("Colony", [piece(colony(), 34, -14, 0.7, motion: :bob)])
    :icebergs => feature("Iceberg, top tenth", icebergs())
    :pole => feature("North Pole, relocated", polar_camp())
    :island => feature("Island, freehold", [piece(island(), 36, -18, 0.75)])
    :pirates => feature("Pirates, unlicensed", [piece(galleon(), -40, 6, 0.56, motion: :sail)])
    :archipelago => feature("Volcano, scenic", archipelago())
  }
}

// Most details travel as the one piece that their label points to.
pub fn loan_of(detail: Detail) -> Loan {
  pieces = feature_for(detail).pieces
  Loan {
    pieces: match detail {
      :lighthouse => pieces
      :navy => several(warship(), [(14, 30, 0.6), (-22, 14, 0.7), (16, -6, 0.8)], motion: :bob)
      :whale => several(whale(), [(26, 30, -0.7), (-14, 0, 1)], motion: :bob)
      :kraken => [piece(kraken(), 0, 0, 1, motion: :bob)]
        + several(tentacle(), [(-38, -2, -0.7), (38, -4, 0.8)], motion: :sway)
      else => pieces[..1]
    },
  }
}

fn lit_lighthouse(x: F64, y: F64, scale: F64) -> List<Piece> {
  [piece(lighthouse(), x, y, scale), piece(beam(), x, y, scale, motion: :sweep(lamp_height))]
}

fn navy() -> List<Piece> {
  several(
    warship(),
    [(8, 6, 0.52), (-14, 25, 0.3), (30, 25, 0.26), (-48, -1, 0.3), (56, 0, 0.24)],
    motion: :sail,
  )
    + [piece(submarine(), -8, -20, -0.22, motion: :sail)]
    + lit_lighthouse(62, 18, 0.36)
    + lit_lighthouse(22, -40, 0.22)
}

fn oil_field() -> List<Piece> {
  several(oil_rig(), [(0, 32, 0.55), (-58, -12, 0.32), (60, -10, 0.32), (-6, -18, 0.36)])
    + [piece(tanker(), 22, -34, 0.3, motion: :sail)]
}

fn kraken_with_ship() -> List<Piece> {
  catch_of_the_day = tentacle() + placed(framed(galleon(), turned(-0.5)), 8, 74, 0.36)
  [piece(kraken(), 0, 12, 0.85, motion: :bob), piece(catch_of_the_day, 34, 18, 0.75, motion: :sway)]
    + several(
      tentacle(),
      [(-24, 2, -0.55), (-34, 24, -0.7), (-62, -10, -0.4), (-10, -20, -0.34), (66, -2, 0.45)],
      motion: :sway,
    )
}

fn atlantis() -> List<Piece> {
  citadel = drum(78, 76, 6) + placed(drum(66, 64, 8), 0, 7, 1) + placed(palace(), 0, 18, 1)
  [piece(citadel, 12, 14, 0.56)] + several(ripples(16) + turret(50), [
    (-26, 30, 0.3), (62, 6, 0.3), (-64, -12, 0.26), (12, -36, 0.22), (-18, -22, 0.26),
  ])
}

fn colony() -> Sketch {
  floe() + [(-4.0, 9.0), (-28.0, 0.0), (26.0, 3.0), (6.0, -7.0)].flat_map(
    ((x, y)) => placed(penguin(), x, y, 0.55)
  )
}

fn icebergs() -> List<Piece> {
  several(iceberg(), [(-42, 14, 0.32), (50, 18, -0.18), (-12, 30, -0.16)])
}

fn polar_camp() -> List<Piece> {
  camp = floe()
    + placed(north_pole(), 0, 8, 0.85)
    + placed(igloo(), -26, 3, 0.36)
    + placed(igloo(), 26, 4, 0.3)
  [piece(camp, 12, 10, 0.72), piece(galleon(), -14, -12, 0.22)] + several(
    floe(),
    [(-62, -8, 0.2), (-10, -22, 0.14), (16, -36, 0.2), (64, -4, 0.16)],
    motion: :bob,
  )
}

fn archipelago() -> List<Piece> {
  [piece(volcano(), 20, 14, 0.34)] + several(island(), [
    (-22, 30, -0.2), (62, 2, 0.24), (-4, -14, -0.26), (16, -36, 0.2), (-64, -10, -0.2),
  ])
}
