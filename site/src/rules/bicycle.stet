// The bicycle keeps to the roads by itself, so its rider only has to say roughly where to go.
import ./roads { Roads }
import ./route { Route }
import ./vector { Vector }

pub type Aim = coast | head(Vector) | follow(Route)

// A moving bicycle carries on until its road is 120° from the rider's heading. That lets one held
// key take it all the way round a lake to the street on the far side.
const worst_alignment = -0.5

// It's on the road from one corner to another, and has come `along` of the way.
pub type Bicycle {
  pub readonly from: Int,
  pub readonly to: Int,
  along: F64 = 0.0,
  pub readonly speed: F64 = 0.0,
  pub readonly mileage: F64 = 0.0,
}

pub fn Bicycle.new(from: Int, to: Int) -> Bicycle { Bicycle { from, to } }

pub fn Bicycle.heading(self, roads: Roads) -> Vector { roads.span(@from, @to).direction() }

pub fn Bicycle.position(self, roads: Roads) -> Vector {
  roads.position(@from) + @heading(roads) * @along
}

pub fn Bicycle.is_on(self, roads: Roads) -> Bool { roads.are_joined(@from, @to) }

// Turns round on the spot, if a new aim calls for that.
pub fn Bicycle.face(edit self, roads: Roads, aim: Aim, top_speed: F64) {
  proved require @is_on(roads)
  claim @is_on(roads)

  position = @position(roads)
  is_facing_away = match aim {
    :coast => false
    :head(heading) => @heading(roads).dot(heading)
      < if @speed < top_speed / 2.0 { 0.0 } else { worst_alignment }
    :follow(route) => route.distance_left(roads, position, @to, @from)
      < route.distance_left(roads, position, @from, @to)
  }

  if is_facing_away {
    @along = roads.span(@from, @to).length() - @along
    (@from, @to) = (@to, @from)
  }
}

// Returns true once it has reached the end of a route.
pub fn Bicycle.pedal(edit self, roads: Roads, aim: Aim, top_speed: F64, seconds: F64) -> Bool {
  proved require @is_on(roads)
  claim @is_on(roads)

  wanted_speed = if aim is :coast { 0.0 } else { top_speed }
  @speed += (wanted_speed - @speed) * min(1.0, 7.0 * seconds)

  left = if aim is :follow(route) {
    route.distance_left(roads, @position(roads), @from, @to)
  } else {
    F64.infinity()
  }

  has_arrived = left <= @speed * seconds
  @roll(roads, aim, min(left, @speed * seconds))
  if has_arrived { @speed = 0.0 }
  has_arrived
}

fn Bicycle.roll(edit self, roads: Roads, aim: Aim, distance: F64) {
  proved require @is_on(roads)
  claim @is_on(roads)

  @along += distance
  while @along > roads.span(@from, @to).length() {
    length = roads.span(@from, @to).length()
    next = @choose_exit(roads, aim) else {
      (@along, @speed) = (length, 0.0)
      return
    }

    (@from, @to, @along) = (@to, next, @along - length)
  }

  @mileage += distance
}

// Where to go from the corner ahead, or none to stop there.
fn Bicycle.choose_exit(self, roads: Roads, aim: Aim) -> Int? {
  claim if result is some(exit) { roads.are_joined(@to, exit) }

  corner = roads.corners[@to]
  match aim {
    :coast => @exit_toward(roads, @heading(roads))
    :head(heading) => @exit_toward(roads, heading)
    :follow(route) =>
      corner.exits.min_by(exit => route.distance_left(roads, corner.position, @to, exit))
  }
}

fn Bicycle.exit_toward(self, roads: Roads, heading: Vector) -> Int? {
  claim if result is some(exit) { roads.are_joined(@to, exit) }

  onward = roads.corners[@to].exits.filter(exit => exit != @from)
  best = try onward.max_by(exit => roads.span(@to, exit).direction().dot(heading))
  if roads.span(@to, best).direction().dot(heading) < worst_alignment { none } else { best }
}
