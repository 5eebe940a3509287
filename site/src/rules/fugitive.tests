import ./riding { arrive_at, longest_frame }
import ./town { Sheet }

fn position(lie: Fugitive, ride: Ride) -> Vector { lie.bicycle.position(ride.roads) }

fn ring_at(edit ride: Ride, plot: Int) {
  arrive_at(edit ride, plot, frame: longest_frame)
  _ = ride.ring_bell()
}

fn is_waiting(lie: Fugitive, ride: Ride) -> Bool {
  spot = waiting_spot(ride.town.plots[ride.lie.place])
  not lie.is_riding() and position(lie, ride).distance_to(spot) < 0.001
}

test "the lie stays put until its own marvel is corrected, and a resumed ride replays nothing" {
  var ride = Ride.resumed(1, [13])
  var lie = Fugitive(ride)
  expect is_waiting(lie, ride)
  ring_at(edit ride, 1)
  lie.hear_bell(ride)
  lie.advance(ride, 1800)
  expect is_waiting(lie, ride)
}

test "it rides off along the roads, faster than the bicycle could, and gets there" (sheet: Sheet) {
  set_time_limit(120s)
  var ride = Ride(sheet)
  var lie = Fugitive(ride)
  for _ in 0..20 {
    hideout = ride.lie.place
    ring_at(edit ride, hideout)
    lie.hear_bell(ride)
    var frames = 0
    while lie.is_riding() {
      before = position(lie, ride)
      lie.advance(ride, 0.1)
      frames += 1
      expect before.distance_to(position(lie, ride)) < 50.0 and frames < 300
      if frames > 2 and lie.is_riding() { expect lie.bicycle.speed > 1.3 * top_speed_at(before) }

      (from, to) = (ride.roads.position(lie.bicycle.from), ride.roads.position(lie.bicycle.to))
      expect position(lie, ride).nearest_on_line(from, to).distance_to(position(lie, ride)) < 0.001
    }

    expect frames > 2 and is_waiting(lie, ride)
  }
}

test "a ring while it's riding doesn't lose it, whether or not that moves it again" {
  var ride = Ride(1)
  var lie = Fugitive(ride)
  for plot in [13, each(12, 10)] {
    ring_at(edit ride, plot)
    before = position(lie, ride)
    lie.hear_bell(ride)
    expect position(lie, ride).distance_to(before) < 0.001
    lie.advance(ride, 0.25)
  }

  for _ in 0..120 { lie.advance(ride, 0.25) }

  expect is_waiting(lie, ride)
}
