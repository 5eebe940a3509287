// The shortest way by road to one spot, from anywhere.
import ./roads { Roads }
import ./vector { Vector }

pub type Route {
  pub readonly stop: Vector,
  last_road: (Int, Int),  // The corners on either side of the stop.
  distances: List<F64>,   // From each corner to the stop.
}

// The route ends at the spot on a road that's nearest to `point`.
pub fn Route.new(roads: Roads, point: Vector) -> Route {
  var stop = roads.position(0), last_road = (0, 0)
  for from, corner in roads.corners {
    for to in corner.exits {
      spot = point.nearest_on_line(corner.position, roads.position(to))
      if spot.distance_to(point) < stop.distance_to(point) {
        (stop, last_road) = (spot, (from, to))
      }
    }
  }

  (one_way, other_way) =
    (distances_via(roads, last_road.0, stop), distances_via(roads, last_road.1, stop))
  distances = List.filled_by(roads.corners.size, i => min(one_way[i], other_way[i]))
  Route { stop, last_road, distances }
}

fn distances_via(roads: Roads, corner: Int, stop: Vector) -> List<F64> {
  roads.distances_to(corner).map(distance => distance + roads.position(corner).distance_to(stop))
}

// Rounding leaves a bicycle a hair to one side of its stop or the other, and both count as there.
pub fn Route.ends_at(self, position: Vector) -> Bool { position.distance_to(@stop) < 0.000001 }

// How far is left for someone at `position`, who's riding from one corner to the next.
pub fn Route.distance_left(self, roads: Roads, position: Vector, from: Int, to: Int) -> F64 {
  if @ends_at(position) { return 0.0 }
  is_on_last_road = @last_road == (from, to) or @last_road == (to, from)
  if is_on_last_road and (@stop - position).dot(roads.span(from, to)) >= 0.0 {
    return position.distance_to(@stop)
  }

  position.distance_to(roads.position(to)) + @distances[to]
}
