// Turns a town's plan into roads.
import ./plot { Plot, ring_angle, ring_size }
import ./roads { Roads, is_paved, keeps_every_road, stays_paved }
import ./spread { truth }
import ./town { Street, Town }
import ./vector { Vector }

// The radius of the path that goes round what's left of a corrected marvel.
pub const path_radius = 24.0

pub spec fn has_every_street(roads: Roads, town: Town) -> Bool {
  opaque

  every street in town.streets { has_street(roads, town, street) }
    and every plot in town.plots { has_ring_road(roads, plot) }
}

spec fn has_ring_road(roads: Roads, plot: Plot) -> Bool {
  every i in 0..ring_size {
    is_paved(roads, plot.ring_corner(i), plot.ring_corner((i + 1) % ring_size))
  }
}

spec fn has_street(roads: Roads, town: Town, street: Street) -> Bool {
  is_paved(roads, town.ends_of(street).0, town.ends_of(street).1)
}

// A path goes right round the middle of the plot, and every street that meets the plot leads to it.
spec fn has_way_through(roads: Roads, town: Town, index: Int) -> Bool {
  plot = town.plots[index]
  has_loop(roads, plot) and every street in town.streets {
    (if street.from == index {
      has_path(roads, plot, plot.gate_toward(town.plots[street.to].center))
    })
      and (if street.to == index {
        has_path(roads, plot, plot.gate_toward(town.plots[street.from].center))
      })
  }
}

spec fn has_loop(roads: Roads, plot: Plot) -> Bool {
  every i in 0..ring_size {
    is_paved(roads, path_corner(plot, i), path_corner(plot, (i + 1) % ring_size))
  }
}

spec fn has_path(roads: Roads, plot: Plot, gate: Int) -> Bool {
  is_paved(roads, plot.ring_corner(gate), path_corner(plot, gate))
}

pub spec fn are_open(roads: Roads, town: Town, plots: [Int]) -> Bool {
  opaque

  every index in plots {
    0 <= index < town.plots.size and has_way_through(roads, town, index)
  }
}

pub proof fn stay_open(later: Roads, earlier: Roads, town: Town, plots: [Int]) {
  require keeps_every_road(later, earlier) and are_open(earlier, town, plots)
  require has_every_street(earlier, town)
  claim are_open(later, town, plots)
  claim has_every_street(later, town)

  stays_paved(later, earlier)
}

pub fn pave(town: Town) -> Roads {
  claim has_every_street(result, town)

  var roads = Roads(town.plots[truth].ring_corner(0))
  add_ring(edit roads, ring_road(town.plots[truth]), 0)

  // A plot's source comes before it, so its ring road is there to build out from.
  for i in 1..town.plots.size {
    invariant every ringed in 0..i { has_ring_road(roads, town.plots[ringed]) }

    spec before = roads
    (plot, source) = (town.plots[i], town.plots[town.version(i).source])
    gate = plot.gate_toward(source.center)
    start = roads.corner_at(source.ring_corner(source.gate_toward(plot.center)))
    _ = roads.extend(start, plot.ring_corner(gate))
    add_ring(edit roads, ring_road(plot), gate)
    proof stays_paved(roads, before)
  }

  for done, street in town.streets {
    invariant every built in town.streets[..done] { has_street(roads, town, built) }
    invariant every plot in town.plots { has_ring_road(roads, plot) }

    (start, end) = town.ends_of(street)
    spec before = roads
    connect(edit roads, start, end)
    proof stays_paved(roads, before)
  }

  roads
}

// Once a marvel has gone, each street that it interrupted carries on through its outline.
pub fn open_paths(edit roads: Roads, town: Town, index: Int) {
  claim keeps_every_road(roads, old roads)
  claim has_way_through(roads, town, index)

  plot = town.plots[index]
  gates = gates_of(town, index)
  _ = roads.extend(roads.corner_at(plot.ring_corner(gates[0])), path_corner(plot, gates[0]))
  add_ring(edit roads, List.filled_by(ring_size, i => path_corner(plot, i)), gates[0])
  for done, gate in gates {
    invariant has_loop(roads, plot)
    invariant every opened in gates[..done] { has_path(roads, plot, opened) }

    spec before = roads
    connect(edit roads, plot.ring_corner(gate), path_corner(plot, gate))
    proof stays_paved(roads, before)
  }
}

pub fn path_corner(plot: Plot, index: Int) -> Vector {
  plot.center + Vector.polar(path_radius, ring_angle(index))
}

// The corners of a plot's ring road at which streets meet it.
pub fn gates_of(town: Town, index: Int) -> List<Int> {
  town.neighbors(index).map(other => town.plots[index].gate_toward(town.plots[other].center))
}

pub fn ring_road(plot: Plot) -> List<Vector> { List.filled_by(ring_size, i => plot.ring_corner(i)) }

spec fn has_side(roads: Roads, ring: [Vector], i: Int) -> Bool {
  is_paved(roads, ring[i], ring[(i + 1) % ring_size])
}

fn add_ring(edit roads: Roads, positions: [Vector], first: Int) {
  proved require positions.size == ring_size and 0 <= first < ring_size
  proved require identical(roads.corners[roads.corners.size - 1].position, positions[first])
  claim keeps_every_road(roads, old roads)
  claim every i in 0..ring_size { has_side(roads, positions, i) }

  start = roads.corners.size - 1
  var last = start
  for step in 1..ring_size {
    invariant identical(roads.position(last), positions[(first + step - 1) % ring_size])
    invariant every i in 0..ring_size {
      if (i - first + ring_size) % ring_size < step - 1 { has_side(roads, positions, i) }
    }

    spec before = roads
    last = roads.extend(last, positions[(first + step) % ring_size])
    proof stays_paved(roads, before)
  }

  spec unclosed = roads
  roads.join(last, start)
  proof stays_paved(roads, unclosed)
}

fn connect(edit roads: Roads, start: Vector, end: Vector) {
  claim keeps_every_road(roads, old roads)
  claim is_paved(roads, start, end)

  (a, b) = (roads.corner_at(start), roads.corner_at(end))
  if not roads.are_joined(a, b) { roads.join(a, b) }
}
