// Fills the land between the roads with houses, trees and fields.
import math { pi, tau }
import random { Rng }
import ../rules/plot { Plot, road_width, verge }
import ../rules/town { Town }
import ../rules/vector { Vector }
import ./buildings { bakery, church, house, person, pine, tree }
import ./frame { Frame, to_paper }
import ./sketch { Sketch, fine, framed, repeated }

// A house hides about this much of the ground to its north, where no road should be.
const hidden_depth = 42.0

// Something that needs the ground within `radius` of its foot.
pub data Fixture { foot: Vector, radius: F64, sketch: Sketch }

type Builder { town: Town, streets: List<(Vector, Vector)>, rng: Rng, fixtures: List<Fixture> }

pub fn townscape(town: Town) -> List<Fixture> {
  var builder = Builder {
    town,
    streets: town.streets.map(street => town.ends_of(street)),
    rng: random.stream(town.sheet, 1),
    fixtures: [Fixture { foot: Vector(0, 66), radius: 29.0, sketch: bakery() }],
  }

  for i, plot in town.plots { builder.add_teller(plot, town.version(i).telling.stage) }
  for i in 0..5 { builder.add_church(330.0 + 260.0 * F64(i)) }
  for street in town.streets { builder.line_street(town.ends_of(street)) }
  for plot in town.plots { builder.line_ring_road(plot) }
  for _ in 0..70 { builder.add_terrace() }
  for _ in 0..70 { builder.add_field() }
  for _ in 0..300 { builder.add_copse() }

  take builder.fixtures
}

// Returns false, and adds nothing, if there's no room.
fn Builder.add(edit self, foot: Vector, radius: F64, sketch: fn() -> Sketch) -> ignorable Bool {
  has_room = @is_off_road(foot, radius)
    and @is_off_road(foot + Vector(0, hidden_depth), 0)
    and @fixtures.all(other => other.foot.distance_to(foot) > other.radius + radius)

  if has_room { @fixtures.push(Fixture { foot, radius, sketch: sketch() }) }
  has_room
}

fn Builder.is_off_road(self, point: Vector, margin: F64) -> Bool {
  clearance = margin + road_width / 2.0
  @town.plots.all(plot => plot.gap_to(point) > verge + clearance)
    and @streets.all(ends => point.nearest_on_line(ends.0, ends.1).distance_to(point) > clearance)
}

fn beside_ring_road(plot: Plot, angle: F64, setback: F64) -> Vector {
  plot.center + Vector.polar(plot.radius * plot.shape.reach(angle) + verge + setback, angle)
}

// The later the telling, the longer the arms that it takes.
fn Builder.add_teller(edit self, plot: Plot, stage: Int) {
  for step in 0..12 {
    foot = beside_ring_road(plot, -0.3 - 0.4 * F64(step), 22)
    if @add(foot, 11, () => person(8.0 + 2.5 * F64(stage * (stage + 1)))) { return }
  }
}

fn Builder.add_church(edit self, distance: F64) {
  for _ in 0..12 {
    foot = Vector.polar(distance, @rng.float() * tau)
    if @add(foot, 32, () => church()) { return }
  }
}

fn Builder.line_street(edit self, ends: (Vector, Vector)) {
  (start, end) = ends
  direction = (end - start).direction()
  for step in 0..(start.distance_to(end) / 29.0).to_int_clamped() {
    curb = start + direction * (29.0 * F64(step))
    @add_house(curb, direction.turned_left())
    @add_house(curb, direction.turned_left() * -1.0)
  }
}

fn Builder.line_ring_road(edit self, plot: Plot) {
  count = ((plot.radius + 50.0) / 5.6).to_int_clamped()
  for i in 0..count {
    angle = tau * F64(i) / F64(count)
    @add_house(beside_ring_road(plot, angle, 0), Vector.polar(1.0, angle))
  }
}

// Houses get lower and farther apart toward the suburbs.
fn Builder.add_house(edit self, curb: Vector, away: Vector) {
  foot = curb + away * max(30.0, 13.0 - hidden_depth * away.y)
  remoteness = foot.length() / 4400.0
  if @rng.chance(0.12 + remoteness) { return }
  floors: Size = if @rng.chance(0.3 + 2.0 * remoteness) { 1 } else { 2 }
  width = 18.0 + 6.0 * @rng.float()
  @add(foot, 13, () => house(width, floors, away.angle() + pi / 2.0))
}

fn Builder.add_terrace(edit self) {
  start = Vector.polar(150.0 + 650.0 * @rng.float(), @rng.float() * tau)
  direction = Vector.polar(1.0, if @rng.chance(0.5) { -0.45 } else { 0.6 })
  for i in 0..3 {
    @add_house(start + direction * (28.0 * F64(i)), direction.turned_left())
  }
}

fn Builder.add_field(edit self) {
  foot = Vector.polar(700.0 + 1800.0 * @rng.float(), @rng.float() * tau)
  side = Vector.polar(45.0 + 35.0 * @rng.float(), @rng.float() * tau)
  frame = Frame { right: to_paper(side), up: to_paper(side.turned_left() * 0.7) }
  furrows = "M-1 -1H1V1H-1Z" + repeated(7, i => "M{0.25 * i - 0.75} -.8V.8")
  @add(foot, 1.25 * side.length(), () => framed(fine(furrows), frame))
}

fn Builder.add_copse(edit self) {
  middle = Vector.polar(80.0 + 2450.0 * @rng.float(), @rng.float() * tau)
  is_evergreen = @rng.chance(0.4)
  for _ in 0..4 {
    foot = middle + Vector(@rng.normal(), @rng.normal()) * 20.0
    size = 0.85 + 0.4 * @rng.float()
    @add(foot, 9, () => if is_evergreen { pine(size) } else { tree(size) })
  }
}
