// Lays a rumor out as a town, with the bakery in the middle and a district for each fork.
import math { pi, tau }
import random { Rng }
import ./plot { Plot, Shape }
import ./rumor { Rumor, last_stage }
import ./spread { Spread, Version, truth }
import ./vector { Vector }

pub const last_sheet = 999

// A town's seed. The same sheet always has the same rumor and the same streets.
pub type Sheet = Int where 1 <= it <= last_sheet, "Sheets are numbered from 1 to 999."

// How far from the bakery each stage of the story has traveled.
const distances = [0.0, 225.0, 520.0, 1030.0, 1920.0]

// Joins the ring roads of two plots.
pub data Street { from: Int, to: Int }

// A version and its plot have the same index.
pub type Town {
  pub readonly sheet: Sheet,
  pub readonly spread: Spread,
  pub readonly plots: List<Plot>,
  pub readonly streets: List<Street>,
}
  claim @plots.size == @spread.versions.size
  claim every i, plot in @plots { identical(plot.radius, F64(@spread.versions[i].radius)) }
  claim every street in @streets { 0 <= street.from < street.to < @plots.size }
  // Every exaggeration has a street to the smaller thing that it grew from.
  claim every i in 1..@plots.size {
    @streets.has(Street { from: @spread.versions[i].source, to: i })
  }

pub fn rumor_on(sheet: Sheet) -> Rumor { Rumor.all[(sheet - 1) % Rumor.all.size] }

// It's never the current sheet, so choosing the same rumor again gives a new town.
pub fn next_sheet_with(rumor: Rumor, current: Sheet) -> Sheet {
  claim rumor_on(result) == rumor and result != current

  next = current + 1 + (Int(rumor) - current).floor_mod(Rumor.all.size)
  if next <= last_sheet { next } else { Int(rumor) + 1 }
}

pub fn Town.new(sheet: Sheet) -> Town {
  var rng = random.new(sheet)
  spread = Spread(rumor_on(sheet), edit rng)
  plots = lay_out(spread.versions, edit rng)
  streets = rumor_streets(spread.versions) + cross_streets(spread.versions, plots, edit rng)
  Town { sheet, spread, plots, streets }
}

pub fn Town.plot_indexes(self) -> List<Int> {
  claim result == range_list(0, @plots.size)

  List.filled_by(@plots.size, i => i)
}

pub fn Town.version(self, plot: Int) -> read Version { @spread.versions[plot] }

// The plots that are one street away.
pub fn Town.neighbors(self, plot: Int) -> List<Int> {
  claim every street in @streets {
    if street.from == plot { result.has(street.to) }
  }

  claim every street in @streets {
    if street.to == plot { result.has(street.from) }
  }

  @streets.filter(street => street.to == plot).map(street => street.from)
    + @streets.filter(street => street.from == plot).map(street => street.to)
}

// Where a street leaves one ring road, and where it meets the other.
pub fn Town.ends_of(self, street: Street) -> (Vector, Vector) {
  (from, to) = (@plots[street.from], @plots[street.to])
  (from.ring_corner(from.gate_toward(to.center)), to.ring_corner(to.gate_toward(from.center)))
}

pub fn Town.nearest_plot(self, point: Vector) -> Int {
  @plot_indexes().min_by(i => @plots[i].gap_to(point)) else truth
}

fn lay_out(versions: [Version], edit rng: Rng) -> List<Plot> {
  claim result.size == versions.size
  claim every i, plot in result { identical(plot.radius, F64(versions[i].radius)) }

  shape = Shape(edit rng)
  spiral = 0.2 + 0.2 * rng.float()
  handedness = if rng.chance(0.5) { 1.0 } else { -1.0 }

  // Turning by thirds always leaves the north side of the square free for the bakery.
  turn = F64(rng.below(3)) * tau / 3.0

  var plots = List<Plot>()
  for i in 0..versions.size {
    invariant plots.size == i

    stage = versions[i].telling.stage
    drift = spiral * F64(stage - 1) + 0.12 * (rng.float() - 0.5)
    angle = pi / 2.0 + handedness * (turn + bearing(versions, i) + drift)
    center = Vector.polar(distances[stage], angle)
    plots.push(Plot { center, radius: F64(versions[i].radius), shape })
  }

  plots
}

// Each final enormity has an equal wedge of the town, and an earlier version sits in the middle of
// the wedges that it leads to.
fn bearing(versions: [Version], index: Int) -> F64 {
  later = versions[index + 1..]
  stage = versions[index].telling.stage
  descendants = later.find_where(version => version.telling.stage <= stage) else later.size
  before = versions[..index].count(is_final)
  own = versions[index..index + 1 + descendants].count(is_final)
  tau * (F64(before) + F64(own) / 2.0) / F64(versions.count(is_final))
}

fn is_final(version: Version) -> Bool { version.telling.stage == last_stage }

fn rumor_streets(versions: [Version]) -> List<Street> {
  claim every i in 1..versions.size { result.has(Street { from: versions[i].source, to: i }) }
  claim every street in result {
    0 < street.to < versions.size and street.from == versions[street.to].source
  }

  var streets = List<Street>()
  for i in 1..versions.size { streets.push(Street { from: versions[i].source, to: i }) }

  streets
}

// Most neighboring districts are joined too, so that a tour needn't go back through the middle.
fn cross_streets(versions: [Version], plots: [Plot], edit rng: Rng) -> List<Street> {
  claim every street in result { 0 <= street.from < street.to < plots.size }

  var streets = List<Street>()
  for to in 1..plots.size {
    for from in 1..to {
      are_peers = versions[from].telling.stage == versions[to].telling.stage
      are_neighbors = plots[from].center.direction().dot(plots[to].center.direction()) > 0.3
      if not (are_peers and are_neighbors) { continue }
      has_room = has_room_for_gate(versions, plots, from, to)
        and has_room_for_gate(versions, plots, to, from)
      if has_room and rng.chance(0.8) { streets.push(Street { from, to }) }
    }
  }

  streets
}

// The arrow keys couldn't tell two streets apart if they left a plot in much the same direction.
fn has_room_for_gate(versions: [Version], plots: [Plot], plot: Int, destination: Int) -> Bool {
  wanted = (plots[destination].center - plots[plot].center).direction()
  for other, version in versions {
    has_street = version.source == plot or versions[plot].source == other
    taken = (plots[other].center - plots[plot].center).direction()
    if has_street and wanted.dot(taken) > 0.5 { return false }
  }

  true
}
