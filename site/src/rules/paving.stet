// Turns a town's plan into roads.
import ./plot { Plot, ring_angle, ring_size }
import ./roads { Roads, keeps_every_road }
import ./spread { truth }
import ./town { Town }
import ./vector { Vector }

// The radius of the path that goes round what's left of a corrected marvel.
pub const path_radius = 24.0

pub fn pave(town: Town) -> Roads {
  var roads = Roads(town.plots[truth].ring_corner(0))
  add_ring(edit roads, ring_road(town.plots[truth]), 0)

  // A plot's source comes before it, so its ring road is there to build out from.
  for i in 1..town.plots.size {
    (plot, source) = (town.plots[i], town.plots[town.version(i).source])
    gate = plot.gate_toward(source.center)
    start = roads.nearest_corner(source.ring_corner(source.gate_toward(plot.center)))
    _ = roads.extend(start, plot.ring_corner(gate))
    add_ring(edit roads, ring_road(plot), gate)
  }

  for street in town.streets {
    (start, end) = town.ends_of(street)
    connect(edit roads, start, end)
  }

  roads
}

// Once a marvel has gone, each street that it interrupted carries on through its outline.
pub fn open_paths(edit roads: Roads, town: Town, index: Int) {
  claim keeps_every_road(roads, old roads)

  plot = town.plots[index]
  gates = gates_of(town, index)
  _ = roads.extend(roads.nearest_corner(plot.ring_corner(gates[0])), path_corner(plot, gates[0]))
  add_ring(edit roads, List.filled_by(ring_size, i => path_corner(plot, i)), gates[0])
  for gate in gates {
    connect(edit roads, plot.ring_corner(gate), path_corner(plot, gate))
  }
}

pub fn path_corner(plot: Plot, index: Int) -> Vector {
  plot.center + Vector.polar(path_radius, ring_angle(index))
}

// The corners of a plot's ring road at which streets meet it.
pub fn gates_of(town: Town, index: Int) -> List<Int> {
  town.neighbors(index).map(other => town.plots[index].gate_toward(town.plots[other].center))
}

pub fn ring_road(plot: Plot) -> List<Vector> { List.filled_by(ring_size, i => plot.ring_corner(i)) }

// The newest corner has to be at `positions[first]` already.
fn add_ring(edit roads: Roads, positions: [Vector], first: Int) {
  claim keeps_every_road(roads, old roads)

  start = roads.corners.size - 1
  var last = start
  for step in 1..positions.size {
    last = roads.extend(last, positions[(first + step) % positions.size])
  }

  roads.join(last, start)
}

fn connect(edit roads: Roads, start: Vector, end: Vector) {
  claim keeps_every_road(roads, old roads)

  (a, b) = (roads.nearest_corner(start), roads.nearest_corner(end))
  if not roads.are_joined(a, b) { roads.join(a, b) }
}
