// The bicycle keeps to the roads by itself, so its rider only has to say roughly where to go.
import ./roads { Roads }
import ./route { Route }
import ./spot { Spot, rounding }
import ./vector { Vector }

pub type Aim = coast | head(Vector) | follow(Route)

// A moving bicycle carries on until its road is 120° from the rider's heading. That lets one held
// key take it all the way round a lake to the street on the far side.
const worst_alignment = -0.5

// How far round a ring road the rider can see a turning.
const corners_in_sight = 4

// It's on the road from one corner to another, and has come `along` of the way.
pub type Bicycle {
  pub readonly from: Int,
  pub readonly to: Int,
  along: F64 = 0.0,
  pub readonly speed: F64 = 0.0,
  pub readonly mileage: F64 = 0.0,
}

pub fn Bicycle.new(from: Int, to: Int) -> Bicycle { Bicycle { from, to } }

// Stands the bicycle on the road that's nearest to a spot. That has been rounded, so of the roads
// that it could have been on, this takes the one that runs most nearly its way.
pub fn Bicycle.park_at(edit self, roads: Roads, spot: Spot) {
  proved require @is_on(roads)
  claim @is_on(roads) and @speed == 0.0 and @mileage == 0.0

  (point, heading) = (spot.position(), spot.heading())
  var nearest = F64.infinity()
  for from, corner in roads.corners {
    for to in corner.exits {
      nearest = min(nearest, distance_to_road(roads, from, to, point))
    }
  }

  var best = -2.0
  for from, corner in roads.corners {
    for to in corner.exits {
      if distance_to_road(roads, from, to, point) > nearest + rounding { continue }
      if alignment(roads, from, to, heading) > best {
        (@from, @to, best) = (from, to, alignment(roads, from, to, heading))
      }
    }
  }

  self = Bicycle { from: @from, to: @to, along: distance_along(roads, @from, @to, point) }
}

fn distance_to_road(roads: Roads, from: Int, to: Int, point: Vector) -> F64 {
  point.nearest_on_line(roads.position(from), roads.position(to)).distance_to(point)
}

// A guided ride stops exactly at a corner, so a point that was rounded off one goes back to it.
fn distance_along(roads: Roads, from: Int, to: Int, point: Vector) -> F64 {
  (start, end) = (roads.position(from), roads.position(to))
  corner = [start, end].first_where(position => position.distance_to(point) < rounding)
  start.distance_to(corner else point.nearest_on_line(start, end))
}

pub fn Bicycle.heading(self, roads: Roads) -> Vector { roads.span(@from, @to).direction() }

pub fn Bicycle.position(self, roads: Roads) -> Vector {
  roads.position(@from) + @heading(roads) * @along
}

pub fn Bicycle.is_on(self, roads: Roads) -> Bool { roads.are_joined(@from, @to) }

// Turns round on the spot, if a new aim calls for that.
pub fn Bicycle.face(edit self, roads: Roads, aim: Aim, top_speed: F64) {
  proved require @is_on(roads)
  claim @is_on(roads)

  position = @position(roads)
  is_facing_away = match aim {
    :coast => false
    :head(heading) => appeal(roads, @to, @from, heading) > appeal(roads, @from, @to, heading)
      and (@speed < top_speed / 2.0 or alignment(roads, @from, @to, heading) < worst_alignment)
    :follow(route) => route.distance_left(roads, position, @to, @from)
      < route.distance_left(roads, position, @from, @to)
  }

  if is_facing_away {
    @along = roads.span(@from, @to).length() - @along
    (@from, @to) = (@to, @from)
  }
}

// Returns true once it has reached the end of a route.
pub fn Bicycle.pedal(edit self, roads: Roads, aim: Aim, top_speed: F64, seconds: F64) -> Bool {
  proved require @is_on(roads)
  claim @is_on(roads)

  wanted_speed = if aim is :coast { 0.0 } else { top_speed }
  @speed += (wanted_speed - @speed) * min(1.0, 7.0 * seconds)

  left = if aim is :follow(route) {
    route.distance_left(roads, @position(roads), @from, @to)
  } else {
    F64.infinity()
  }

  has_arrived = left <= @speed * seconds
  @roll(roads, aim, min(left, @speed * seconds))
  if has_arrived { @speed = 0.0 }
  has_arrived
}

fn Bicycle.roll(edit self, roads: Roads, aim: Aim, distance: F64) {
  proved require @is_on(roads)
  claim @is_on(roads)

  @along += distance
  while @along > roads.span(@from, @to).length() {
    length = roads.span(@from, @to).length()

    // A route that ends at this corner leaves the bicycle on the road that it came by.
    if aim is :follow(route) and route.ends_at(roads.position(@to)) {
      @along = length
      break
    }

    next = @choose_exit(roads, aim) else {
      (@along, @speed) = (length, 0.0)
      return
    }

    (@from, @to, @along) = (@to, next, @along - length)
  }

  @mileage += distance
}

// Where to go from the corner ahead, or none to stop there.
fn Bicycle.choose_exit(self, roads: Roads, aim: Aim) -> Int? {
  claim if result is some(exit) { roads.are_joined(@to, exit) }

  corner = roads.corners[@to]
  match aim {
    :coast => @exit_toward(roads, @heading(roads))
    :head(heading) => @exit_toward(roads, heading)
    :follow(route) =>
      corner.exits.min_by(exit => route.distance_left(roads, corner.position, @to, exit))
  }
}

fn Bicycle.exit_toward(self, roads: Roads, heading: Vector) -> Int? {
  claim if result is some(exit) { roads.are_joined(@to, exit) }

  onward = roads.corners[@to].exits.filter(exit => exit != @from)
  best = try onward.max_by(exit => appeal(roads, @to, exit, heading))
  if appeal(roads, @to, best, heading) < worst_alignment { none } else { best }
}

// It's 1 for a road that runs along the heading, and -1 for one that runs against it.
fn alignment(roads: Roads, from: Int, to: Int, heading: Vector) -> F64 {
  roads.span(from, to).direction().dot(heading)
}

// A ring road can bend away from a street just before its mouth. So if the rider points over 25°
// off the road, and within 60° of a turning that's in sight, the road is as good as that turning.
fn appeal(roads: Roads, from: Int, to: Int, heading: Vector) -> F64 {
  var best = alignment(roads, from, to, heading)
  if best.abs() > 0.9 { return best }

  junction = junction_in_sight(roads, from, to) else return best
  for exit in roads.corners[junction].exits {
    // Streets and paths are the only roads that run straight from one junction to another.
    if exit == from or not is_junction(roads, exit) { continue }
    turning = alignment(roads, junction, exit, heading)
    if turning > 0.5 { best = max(best, turning) }
  }

  best
}

fn junction_in_sight(roads: Roads, from: Int, to: Int) -> Int? {
  var behind = from, ahead = to
  for _ in 0..corners_in_sight {
    if is_junction(roads, ahead) { return ahead }
    (behind, ahead) = (ahead, try roads.corners[ahead].exits.first_where(exit => exit != behind))
  }

  none
}

fn is_junction(roads: Roads, corner: Int) -> Bool { roads.corners[corner].exits.size > 2 }
