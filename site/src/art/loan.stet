// A detail that the lie has brought from another marvel, and the place that's found for it.
import ../rules/vector { Vector }
import ./area { Area }
import ./bounds { reach_of_all }
import ./frame { Frame, to_ground }
import ./piece { Piece }

// Water counts as ground. What's worn has a few places of its own, with the best first. Each is an
// x, a y and a scale.
pub type Footing = ground | sky | worn(List<(F64, F64, F64)>)

// It's just what the detail's label names, without the scenery that it had at home.
pub data Loan { pieces: List<Piece>, footing: Footing = :ground }

// Part of a marvel, and how much is lost if a loan hides all of it.
pub data Sight { area: Area, worth: F64 }

// Where the two cyclists stand at a stop, in a window that's small enough for them to matter.
const cyclists = [
  Area { low: Vector(-100, -48), high: Vector(-55, 5) },
  Area { low: Vector(62, -42), high: Vector(110, 40) },
]

// Puts it where it hides least, and only makes it smaller if that hides a good deal less.
pub fn Loan.settled_among(self, sights: [Sight]) -> List<Piece> {
  own = reach_of_all(@pieces)
  berths = match @footing {
    :ground => berths_for(own, is_ashore)
    :sky => berths_for(own, is_aloft)
    :worn(places) => List.filled_by(places.size, i => perch(places[i], 0.3 * F64(i)))
  }

  best = berths.min_by(berth => berth.cost + loss_at(own.within(berth.frame), sights))
    else panic("every loan has somewhere to go")
  @pieces.map(piece => {
    Piece { ..piece, foot: best.frame.locate(piece.foot), scale: piece.scale * best.frame.right.x }
  })
}

type Berth { frame: Frame, cost: F64 }

fn perch(place: (F64, F64, F64), cost: F64) -> Berth {
  (x, y, scale) = place
  Berth {
    frame: Frame { origin: Vector(x, y), right: Vector(scale, 0), up: Vector(0, scale.abs()) },
    cost,
  }
}

// It counts both what a loan would hide there, and how much of it a cyclist would.
fn loss_at(area: Area, sights: [Sight]) -> F64 {
  sights.sum(sight => sight.worth * loss(sight.area, area))
    + cyclists.sum(cyclist => 4.0 * loss(area, cyclist))
}

// Hiding a little of several things is better than hiding all of one.
fn loss(area: Area, cover: Area) -> F64 {
  if not area.overlaps(cover) { return 0.0 }
  share = area.cut_to(cover).surface() / area.surface()
  share + 4.0 * share.powi(4)
}

// A loan is sized to its new plot, whatever its size was at home. The front middle is liked best.
fn berths_for(own: Area, is_allowed: fn(Area) -> Bool) -> List<Berth> {
  size = own.high - own.low
  full_scale = min(50.0 / own.surface().sqrt(), min(84.0 / size.x, 62.0 / size.y))
  base = Vector(own.middle().x, own.low.y)
  var berths = List<Berth>()
  for share in [1.0, 0.85, 0.72, 0.6] {
    for y in -48..=100 by 4 {
      for x in -72..=72 by 6 {
        (foot, scale) = (Vector(F64(x), F64(y)), share * full_scale)
        frame = Frame.at(foot - base * scale, scale: scale)
        cost = 2.0 * (1.0 - share) + 0.002 * (foot.y + foot.x.abs())
        if is_allowed(own.within(frame)) { berths.push(Berth { frame, cost }) }
      }
    }
  }

  berths
}

// Most of its width stands inside the narrowest of plots, and short of the far cliffs.
fn is_ashore(area: Area) -> Bool {
  (left, right) = (area.low, Vector(area.high.x, area.low.y))
  area.low.y <= 20.0
    and [0.2, 0.8].all(share => to_ground(left.toward(right, share)).length() <= 76.0)
}

// It's no higher than the whole sheet allows for, and clear of the dimension line.
fn is_aloft(area: Area) -> Bool {
  area.low.y >= 48.0 and area.high.y <= 135.0 and area.low.x >= -95.0 and area.high.x <= 95.0
}
