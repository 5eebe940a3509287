// Everywhere that the bicycle can go: corners, joined by short straight pieces of road.
import ./vector { Vector }

pub data Corner { position: Vector, exits: List<Int> }

// A corner can only be made by building out from an older one, and no road can be taken away.
pub type Roads { pub readonly corners: List<Corner> }
  claim @corners.size > 0
  // Every road leads somewhere, and can be ridden both ways.
  claim every i in 0..@corners.size {
    every exit in @corners[i].exits { 0 <= exit < @corners.size and @corners[exit].exits.has(i) }
  }
  claim every i in 1..@corners.size { @corners[i].exits.size > 0 and @corners[i].exits[0] < i }

pub fn Roads.new(start: Vector) -> Roads {
  Roads { corners: [Corner { position: start, exits: [] }] }
}

pub fn Roads.position(self, corner: Int) -> Vector { @corners[corner].position }
pub fn Roads.span(self, from: Int, to: Int) -> Vector { @position(to) - @position(from) }

pub fn Roads.are_joined(self, from: Int, to: Int) -> Bool {
  0 <= from < @corners.size and @corners[from].exits.has(to)
}

// Every corner is still where it was, and has all the roads that it had.
pub spec fn keeps_every_road(later: Roads, earlier: Roads) -> Bool {
  later.corners.size >= earlier.corners.size and every from in 0..earlier.corners.size {
    identical(later.corners[from].position, earlier.corners[from].position)
      and every to in earlier.corners[from].exits { later.are_joined(from, to) }
  }
}

// A piece of road runs straight from one point to the other.
pub spec fn is_paved(roads: Roads, start: Vector, end: Vector) -> Bool {
  opaque

  any from in 0..roads.corners.size {
    any to in 0..roads.corners.size {
      roads.are_joined(from, to)
        and identical(roads.corners[from].position, start)
        and identical(roads.corners[to].position, end)
    }
  }
}

pub proof fn stays_paved(later: Roads, earlier: Roads) {
  require keeps_every_road(later, earlier)
  claim every start: Vector {
    every end: Vector {
      if is_paved(earlier, start, end) { is_paved(later, start, end) }
    }
  }
}

// Builds a road to a new corner, and returns that corner.
pub fn Roads.extend(edit self, from: Int, position: Vector) -> Int {
  require 0 <= from < @corners.size
  claim keeps_every_road(self, old self)
  claim is_paved(self, old @corners[from].position, position)

  corner = @corners.size
  @corners[from].exits.push(corner)
  @corners.push(Corner { position, exits: [from] })
  corner
}

pub fn Roads.join(edit self, a: Int, b: Int) {
  require 0 <= a < @corners.size and 0 <= b < @corners.size
  claim keeps_every_road(self, old self)
  claim @are_joined(a, b) and is_paved(self, @corners[a].position, @corners[b].position)

  @corners[a].exits.push(b)
  @corners[b].exits.push(a)
}

// A point of the plan is worked out the same way each time, so its corner is exactly there.
pub fn Roads.corner_at(self, point: Vector) -> Int {
  claim 0 <= result < @corners.size and identical(@corners[result].position, point)

  @corners.find_where(
    corner => corner.position.x.bits() == point.x.bits()
      and corner.position.y.bits() == point.y.bits()
  ) else panic("a road is built to each corner before it's looked for")
}

// How far each corner is from `destination` by road, by Dijkstra's algorithm.
pub fn Roads.distances_to(self, destination: Int) -> List<F64> {
  var distances = List.filled(@corners.size, F64.infinity())
  var frontier = Heap<(F64, Int)>()
  frontier.push((0.0, destination), is_nearer)
  while frontier.pop(is_nearer) is some((distance, corner)) {
    if distance >= distances[corner] { continue }
    distances[corner] = distance
    for exit in @corners[corner].exits {
      frontier.push((distance + @span(corner, exit).length(), exit), is_nearer)
    }
  }

  distances
}

fn is_nearer(a: (F64, Int), b: (F64, Int)) -> Bool { a.0 < b.0 }

// There's a way from any corner to any other, whatever has been built.
pub proof fn every_corner_is_reachable(roads: Roads, from: Int, to: Int) {
  require 0 <= from < roads.corners.size and 0 <= to < roads.corners.size
  decreases from + to

  spec way = some_way(roads, from, to)
  claim way.size > 0 and way[0] == from and way[way.size - 1] == to
  claim every i in 1..way.size { roads.are_joined(way[i - 1], way[i]) }

  if from > to {
    every_corner_is_reachable(roads, roads.corners[from].exits[0], to)
  }

  if from < to {
    every_corner_is_reachable(roads, from, roads.corners[to].exits[0])
  }
}

// The newer end steps back to the corner that it was built from, until the two ends meet.
spec fn some_way(roads: Roads, from: Int, to: Int) -> [Int] {
  require 0 <= from < roads.corners.size and 0 <= to < roads.corners.size
  decreases from + to

  if from > to {
    return [from] + some_way(roads, roads.corners[from].exits[0], to)
  }

  if from < to {
    return some_way(roads, from, roads.corners[to].exits[0]) + [to]
  }

  [from]
}
