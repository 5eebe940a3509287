// These try every detail on every marvel that could borrow it. Where it goes is the same on any
// sheet.
import ../rules/town { Town }
import ./marvel { Marvel }
import ./measuring { borrowed_pieces, corners, lenders_to, points_reached }

fn area_reached(pieces: [Piece]) -> Area {
  ends = corners(pieces.flat_map(points_reached))
  Area { low: ends[0], high: ends[1] }
}

fn share_under(area: Area, cover: Area) -> F64 {
  if area.overlaps(cover) { area.cut_to(cover).surface() / area.surface() } else { 0.0 }
}

test "a loan adds pieces to its marvel, and changes nothing else" {
  set_time_limit(120s)
  town = Town(each(1, 2, 3))
  for host in 1..=20 {
    plain = Marvel(town, host)
    for lender in lenders_to(town, host) {
      marvel = Marvel(town, host, lender: lender)
      own = marvel.pieces.filter(piece => plain.pieces.has(piece))
      expect marvel.pieces.size > own.size
      expect Marvel { ..marvel, pieces: own, borrowed: none } == plain
    }
  }
}

// Says what's wrong with where a loan has been put, if anything is.
fn fault_in(plain: Marvel, pieces: [Piece], loan: [Piece]) -> Str? {
  box = area_reached(loan)
  if max(box.high.x - box.low.x, box.high.y - box.low.y) < 25.0 { return "it's too small" }

  // What's behind the marvel hides none of it, but has to stand out above it or beside it.
  if loan.all(piece => piece.is_behind) {
    return if box.high.y > 95.0 or box.high.x > 70.0 or box.low.x < -70.0 {
      none
    } else {
      "it's hidden"
    }
  }

  if share_under(plain.newest[0], box) > 0.15 { return "it's over the labeled piece" }
  if plain.newest.sum(area => share_under(area, box)) > 0.25 * F64(plain.newest.size) {
    return "it's over a quarter of the newest detail"
  }

  if pieces.any(piece => share_under(area_reached([piece]), box) > 0.8) {
    return "it hides a piece"
  }

  none
}

test "a loan is large enough to make out, and leaves the marvel's own details in sight" {
  set_time_limit(120s)
  var faults = List<Text>()
  for sheet in 1..=3 {
    town = Town(sheet)
    for host in 1..=20 {
      plain = Marvel(town, host)
      moving = plain.pieces.filter(piece => not points_reached(piece).is_empty())
      pieces = moving + moving
        .filter(piece => piece.motion is :sail)
        .map(piece => Piece { ..piece, motion: :still })
      for lender in lenders_to(town, host) {
        fault = fault_in(plain, pieces, borrowed_pieces(town, host, lender)) else continue
        faults.push("{fault}: {lender} to {host} on sheet {sheet}")
      }
    }
  }

  expect faults == []
}

test "a loan is the detail that its lender's label names, at the size of its new home" {
  town = Town(1)
  (city, kraken) = (Marvel(town, 13), Marvel(town, 10))
  [on_pond] = borrowed_pieces(town, 14, 13) else panic("the city is one piece")
  original =
    city.pieces.first_where(piece => piece.sketch == on_pond.sketch) else panic("it's not the city")
  expect reach_of_all([original]) == city.newest[0]
  expect area_reached([on_pond]).corners().all(corner => corner.length() < 90.0)

  expect borrowed_pieces(town, 4, 10)
    .all(piece => kraken.pieces.any(own => own.sketch == piece.sketch))
}
