// The lie as it's seen. The rules move it at once, and this rides after them along the roads.
import ./bicycle { Aim, Bicycle }
import ./plot { Plot }
import ./ride { Ride, top_speed_at }
import ./route { Route }
import ./vector { Vector }

// The corner of a ring road where the lie waits, across the front of the plot from a guided stop.
const waiting_corner = 32

// It waits with its back to the marvel, ready to go.
const waiting_heading = Vector { x: 0.8, y: 0.6 }

// How many times as fast as the correction it rides.
const haste = 1.5

pub fn waiting_spot(plot: Plot) -> Vector { plot.ring_corner(waiting_corner) }

pub type Fugitive {
  place: Int,
  aim: Aim = :coast,
  pub readonly bicycle: Bicycle,
  pub readonly facing: Vector = waiting_heading,
  pub readonly stage: F64,  // On the way, it's between the stages of its two marvels.
}

// It starts out waiting at the lie's place.
pub fn Fugitive.new(ride: Ride) -> Fugitive {
  place = ride.lie.place
  corner = ride.roads.corner_at(waiting_spot(ride.town.plots[place]))
  bicycle = Bicycle(corner, ride.roads.corners[corner].exits[0])
  Fugitive { place, bicycle, stage: F64(ride.town.version(place).telling.stage) }
}

pub fn Fugitive.is_riding(self) -> Bool { @aim is :follow(_) }

// Call this after each ring, which may have moved the lie, or opened paths that its route lacks.
pub fn Fugitive.hear_bell(edit self, ride: Ride) {
  require @bicycle.is_on(ride.roads)

  if @place == ride.lie.place and not @is_riding() { return }
  @place = ride.lie.place
  @aim = :follow(Route(ride.roads, waiting_spot(ride.town.plots[@place])))
  @bicycle.face(ride.roads, @aim, 0)
}

pub fn Fugitive.advance(edit self, ride: Ride, seconds: F64) {
  require @bicycle.is_on(ride.roads)

  if not @is_riding() { return }
  speed = haste * top_speed_at(@bicycle.position(ride.roads))
  if @bicycle.pedal(ride.roads, @aim, speed, seconds) {
    self = Fugitive(ride)
    return
  }

  @facing = @facing.toward(@bicycle.heading(ride.roads), min(1.0, 14.0 * seconds))
  @stage += (F64(ride.town.version(@place).telling.stage) - @stage) * min(1.0, seconds)
}
