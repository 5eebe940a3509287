fn arrive_at(edit ride: Ride, plot: Int) {
  ride.visit(plot)
  finish_route(edit ride)
  expect ride.here() == plot
}

fn finish_route(edit ride: Ride) {
  for _ in 0..600 {
    if ride.aim is :coast { return }
    ride.advance(0.1)
  }

  panic("the route took over a minute")
}

test "ringing outside the bakery corrects nothing" (sheet: Sheet) {
  var ride = Ride(sheet)
  expect ride.here() == truth
  expect ride.ring_bell().is_empty()
}

test "ringing beside the lake corrects it once, and leaves the pond and the sea" {
  var ride = Ride(1)
  arrive_at(edit ride, 2)
  expect ride.ring_bell() == [2]
  expect ride.ring_bell().is_empty()
  expect ride.corrected_at.keys() == [2]
}

test "following the rumor visits every marvel, whether or not the bell is rung" {
  var ride = Ride(each(1, 2, 3, 500, 999))
  is_ringing = each(false, true)
  for plot in 1..=20 {
    if not ride.is_standing(plot) { continue }
    expect ride.next_marvel() == plot
    arrive_at(edit ride, plot)
    if is_ringing { expect ride.ring_bell().has(plot) }
  }

  expect ride.next_marvel() == if is_ringing { none } else { some(1) }
}

test "the middle of the sea can be ridden to once it's corrected" {
  var ride = Ride(1)
  middle = ride.town.plots[4].center
  ride.go_to(middle)
  finish_route(edit ride)
  expect ride.position().distance_to(middle) > 300.0

  expect ride.ring_bell() == [4]
  ride.go_to(middle)
  finish_route(edit ride)
  expect ride.position().distance_to(middle) < 25.0
}

test "ringing on the way somewhere doesn't lose the way" {
  var ride = Ride(1)
  arrive_at(edit ride, 2)
  ride.visit(4)
  expect ride.ring_bell() == [2]
  finish_route(edit ride)
  expect ride.here() == 4
}

// Steers as someone at a keyboard would, who holds whichever of the eight directions points best.
fn steer_by_keys(edit ride: Ride, target: Vector) -> Bool {
  var held = Vector {}
  for _ in 0..2000 {
    if ride.position().distance_to(target) < 12.0 { return true }
    eighths = ((target - ride.position()).angle().to_degrees() / 45.0).round()
    heading = Vector.polar(1.0, (eighths * 45.0).to_radians())
    if heading != held { ride.steer(:head(heading)) }
    held = heading
    ride.advance(0.03)
  }

  false
}

test "every street can be entered from either end with the arrow keys" {
  var ride = Ride(each(1, 2, 3))
  for street in copy ride.town.streets {
    (start, end) = ride.town.ends_of(street)
    for (plot, far_end) in [(street.from, end), (street.to, start)] {
      ring = ride.town.plots[plot]
      ride.go_to(ring.ring_corner(ring.gate_toward(far_end) + 3))
      finish_route(edit ride)
      expect steer_by_keys(edit ride, far_end)
    }
  }
}

type Move = head(degrees: u16) | click(x: i8, y: i8) | let_go | ring

test "no way of riding ends up inside a marvel that's standing" (sheet: Sheet, moves: List<Move>) {
  var ride = Ride(sheet)
  for move in moves {
    match move {
      :head(degrees) => ride.steer(:head(Vector.polar(1.0, F64(degrees).to_radians())))
      :click(x, y) => ride.go_to(Vector(F64(x), F64(y)) * 20.0)
      :let_go => ride.steer(:coast)
      :ring => _ = ride.ring_bell()
    }

    for _ in 0..12 {
      ride.advance(0.25)
      here = ride.here()
      expect not ride.is_standing(here) or ride.town.plots[here].gap_to(ride.position()) > 0.0
    }
  }
}
