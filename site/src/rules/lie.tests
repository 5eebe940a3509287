import random
import ../helpers { all_but }
import ./measure { measurement }
import ./ride { Ride }
import ./riding { arrive_at_lie, finish_route }
import ./town { Sheet, Street, last_sheet }

fn title_at(ride: Ride) -> Text { ride.town.version(ride.lie.place).telling.title }

test "the lie goes from Atlantis to the abyss, and on to the sea with the abyss's own detail" {
  expect title_at(Ride(1)) == "Atlantis" and Ride(1).lie.escapes == []
  ride = Ride.resumed(1, [13, 10])
  expect title_at(ride) == "An inland sea with a navy"
  expect [13, 10, 4].map(plot => ride.lie.lender_to(plot)) == [none, some(13), some(10)]
}

test "figures that are written alike tie, and the earlier marvel has the lie" {
  ride = Ride.resumed(3, [20])
  expect title_at(ride) == "A metropolitan goose"
  expect ride.town.version(4).centimeters < ride.town.version(13).centimeters
}

test "the order of the corrections decides how often the lie escapes" {
  expect Ride.resumed(1, all_but([])).lie
    == Lie { place: truth, escapes: [Escape { from: 13, to: 17 }, Escape { from: 17, to: 20 }] }
  expect Ride.resumed(3, all_but([])).lie == Lie { place: truth }
  expect Ride.resumed(1, all_but([13, 14])).lie == Lie { place: 13 }
  expect Ride.resumed(1, all_but([13, 14]) + [13]).lie.escapes == [Escape { from: 13, to: 14 }]
}

test "one ring takes its marvels by revision number" {
  var ride = Ride.resumed(3, all_but([1, 2, 14]))
  expect ride.lie == Lie { place: 2, escapes: [Escape { from: 20, to: 2 }] }
  (start, end) = ride.town.ends_of(Street { from: 1, to: 2 })
  ride.go_to(start.toward(end, 0.5))
  finish_route(edit ride)
  expect ride.ring_bell() == [1, 2]
  expect ride.lie.escapes[1..] == [Escape { from: 2, to: 14 }]
}

// Reads a marvel's figure back from the way that it's written.
fn meters_told(town: Town, plot: Int) -> F64 {
  written = measurement(town.version(plot).centimeters)
  (number, unit) = written.cut(' ')
  (number.to_float() else panic("{written}")) * if unit == "km" { 1000.0 } else { 1.0 }
}

test "on every sheet, the lie does what a plain reading of the figures says" {
  set_time_limit(120s)
  for sheet in 1..=last_sheet {
    var order = all_but([]), rng = random.new(sheet)
    rng.shuffle(edit order)
    order.truncate(rng.between(0, 20))
    ride = Ride.resumed(sheet, order)

    var standing = all_but([]).sorted_by(plot => -meters_told(ride.town, plot))
    var escapes = List<Escape>()
    for plot in order {
      if standing.size > 1 and standing[0] == plot {
        escapes.push(Escape { from: plot, to: standing[1] })
      }

      standing.retain(other => other != plot)
    }

    expect (sheet, ride.lie) == (sheet, Lie { place: standing.first() else truth, escapes })
  }
}

test "the lie can be ridden to wherever it goes, and gets away nineteen times" (sheet: Sheet) {
  set_time_limit(120s)
  var ride = Ride(sheet)
  for _ in 0..=20 {
    _ = arrive_at_lie(edit ride)
    ride.advance(60)
    expect ride.is_at_viewpoint() and ride.here() == ride.lie.place
    _ = ride.ring_bell()
  }

  expect ride.lie.place == truth and ride.lie.escapes.size == 19
}
