// How the tests lead a ride somewhere, without a page.
import ./ride { Ride }
import ./town { Sheet }

// The page counts any longer gap between frames as this.
pub const longest_frame = 0.25

pub fn finish_route(edit ride: Ride, frame: F64 = 0.1) {
  deadline = ride.seconds + 60.0
  while ride.aim is not :coast {
    if ride.seconds > deadline { panic("the route took over a minute") }
    ride.advance(frame)
  }
}

pub fn arrive_at(edit ride: Ride, plot: Int, frame: F64 = 0.1) {
  ride.visit(plot)
  finish_route(edit ride, frame: frame)
  expect ride.here() == plot
}

// Returns its plot.
pub fn arrive_at_lie(edit ride: Ride) -> Int {
  plot = ride.lie.place
  arrive_at(edit ride, plot, frame: longest_frame)
  plot
}

// A new ride that has been led straight to a plot.
pub fn ride_beside(sheet: Sheet, plot: Int) -> Ride {
  var ride = Ride(sheet)
  arrive_at(edit ride, plot)
  ride
}
