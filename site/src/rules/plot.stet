// The ground that one version of the story takes up, and the road that has been diverted round it.
import math { tau }
import random { Rng }
import ./vector { Vector }

pub const road_width = 18.0
pub const ring_size = 36

// From a plot's edge to the middle of its ring road.
pub const verge = 21.0

// Every plot in a town has the same lopsided shape, so the sea is recognizably the puddle.
pub type Shape { phases: List<F64> }
  claim @phases.size == 3

pub fn Shape.new(edit rng: Rng) -> Shape {
  Shape { phases: List.filled_by(3, _ => rng.float() * tau) }
}

// How far the edge is from the middle, as a share of the plot's radius. It's at most 1.
pub fn Shape.reach(self, angle: F64) -> F64 {
  0.88
    + 0.04 * (2.0 * angle + @phases[0]).sin()
    + 0.055 * (3.0 * angle + @phases[1]).sin()
    + 0.025 * (5.0 * angle + @phases[2]).sin()
}

pub data Plot { center: Vector, radius: F64, shape: Shape }

pub fn Plot.ring_corner(self, index: Int) -> Vector {
  angle = ring_angle(index)
  @center + Vector.polar(@radius * @shape.reach(angle) + verge, angle)
}

pub fn ring_angle(index: Int) -> F64 { tau * F64(index) / F64(ring_size) }

// The corner of the ring road from which a street would leave for `destination`.
pub fn Plot.gate_toward(self, destination: Vector) -> Int {
  turns = (destination - @center).angle() / tau
  (turns * F64(ring_size)).round().to_int_clamped().floor_mod(ring_size)
}

// How far a point is beyond the plot's edge, going straight out. It's negative inside.
pub fn Plot.gap_to(self, point: Vector) -> F64 {
  offset = point - @center
  offset.length() - @radius * @shape.reach(offset.angle())
}
