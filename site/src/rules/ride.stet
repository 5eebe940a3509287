// One ride through one town: where the bicycle is, what its bell has corrected, and where that
// has left the lie.
import ./bicycle { Aim, Bicycle }
import ./lie { Escape, Lie, is_hideout }
import ./paving { are_open, has_every_street, open_paths, pave, stay_open }
import ./roads { Roads, keeps_every_road }
import ./route { Route }
import ./spot { Spot }
import ./spread { truth }
import ./town { Sheet, Town }
import ./vector { Vector }

// The corner of each ring road that's in front of its plot, where a guided ride stops to look.
const viewpoint = 22

pub type Ride {
  pub readonly town: Town,
  pub readonly roads: Roads,
  pub readonly bicycle: Bicycle,
  pub readonly lie: Lie,
  pub readonly aim: Aim = :coast,
  pub readonly seconds: F64 = 0.0,  // This only drives the animation.
  pub readonly corrected_at: Map<Int, F64> = Map(),  // By plot, in the order that they were rung.
  bound_for: Int? = none,  // The marvel that the rumor is leading to, until it's the nearest one.
}
  claim has_every_street(@roads, @town)
  claim @bicycle.is_on(@roads)
  // The rumor can only be leading while a guided ride is under way.
  claim @bound_for is none or @aim is :follow(_)
  claim not @corrected_at.has(truth)
  claim are_open(@roads, @town, @corrected_at.keys())
  // The lie is always at the largest marvel that's still standing.
  claim is_hideout(@lie.place, @town, @corrected_at.keys())
  // It only ever left a marvel that had been corrected, and no marvel lends or borrows twice.
  claim every escape in @lie.escapes {
    @corrected_at.has(escape.from) and (escape.to == @lie.place or @corrected_at.has(escape.to))
  }
  claim every later, escape in @lie.escapes {
    every earlier in 0..later {
      @lie.escapes[earlier].from != escape.from and @lie.escapes[earlier].to != escape.to
    }
  }
  // The lie stays where it is for as long as nothing is corrected.
  claim every method {
    if @corrected_at.size == (old @corrected_at).size { identical(@lie, old @lie) }
  }
  // Nothing that a rider does can change the plan, move or close a road, or renumber a revision.
  claim every method {
    identical(@town, old @town)
      and keeps_every_road(@roads, old @roads)
      and @corrected_at.keys().starts_with((old @corrected_at).keys())
  }

// What the drawing and the schedule both say about one correction.
pub data Revision { number: Int, plot: Int, note: Text }

pub fn Ride.new(sheet: Sheet) -> Ride {
  claim result.corrected_at.size == 0 and result.lie.escapes.is_empty()

  town = Town(sheet)
  roads = pave(town)
  start = roads.corner_at(town.plots[truth].ring_corner(viewpoint))
  bicycle = Bicycle(start, roads.corners[start].exits[1])
  lie = Lie(town)
  Ride { town, roads, bicycle, lie }
}

// Starts from the bakery again, with the corrections that an earlier ride made.
pub fn Ride.resumed(sheet: Sheet, corrected: [Int]) -> Ride {
  claim every plot in 1..result.town.plots.size {
    result.corrected_at.has(plot) == corrected.has(plot)
  }

  var ride = Ride(sheet)
  for done, plot in corrected {
    invariant every other in 1..ride.town.plots.size {
      ride.corrected_at.has(other) == corrected[..done].has(other)
    }

    if 0 <= plot < ride.town.plots.size and ride.is_standing(plot) { ride.correct(plot) }
  }

  // They were rung a while ago, so they don't fold down a second time.
  ride.seconds = 60.0
  ride
}

// Stands the bicycle at a spot, or as near as this ride's roads go.
pub fn Ride.park_at(edit self, spot: Spot) {
  // Whatever the spot is, it makes no correction and loses none.
  claim identical(self, Ride { ..old self, bicycle: @bicycle, aim: :coast, bound_for: none })
  claim @is_at_rest() and @bicycle.speed == 0.0 and @bicycle.mileage == 0.0

  @bicycle.park_at(@roads, spot)
  @change_aim(:coast)
}

// The farther out, the larger everything is. The bicycle's speed, the bell's reach and the view
// all grow by this factor, so that a sea doesn't take all day.
pub fn grandeur_at(point: Vector) -> F64 { min(1.0 + point.length() / 1150.0, 2.65) }
pub fn top_speed_at(point: Vector) -> F64 { 120.0 * grandeur_at(point) }

pub fn Ride.position(self) -> Vector { @bicycle.position(@roads) }
pub fn Ride.heading(self) -> Vector { @bicycle.heading(@roads) }
pub fn Ride.spot(self) -> Spot { Spot(@position(), @heading()) }
pub fn Ride.here(self) -> Int { @town.nearest_plot(@position()) }
pub fn Ride.bell_reach(self) -> F64 { 58.0 * grandeur_at(@position()) }
fn Ride.top_speed(self) -> F64 { top_speed_at(@position()) }

pub fn Ride.is_standing(self, plot: Int) -> Bool { plot != truth and not @corrected_at.has(plot) }

pub fn Ride.is_in_earshot(self, plot: Int) -> Bool {
  // The bell carries well beyond a marvel's ring road, and never across a district.
  spec gap = @town.plots[plot].gap_to(@position())
  claim if gap <= 58.0 and @position().length().is_finite() { result }
  claim if result { gap <= 154.0 }

  @town.plots[plot].gap_to(@position()) <= @bell_reach()
}

// Nothing but the bell changes the town, however long the ride takes.
pub fn Ride.advance(edit self, seconds: F64) {
  claim identical(self, Ride {
    ..old self,
    bicycle: @bicycle,
    aim: @aim,
    seconds: @seconds,
    bound_for: @bound_for,
  })

  @seconds += seconds
  top_speed = @top_speed()
  if @bicycle.pedal(@roads, @aim, top_speed, seconds) { @change_aim(:coast) }
  if @bound_for is some(plot) and plot == @here() { @bound_for = none }
}

pub fn Ride.steer(edit self, take aim: Aim) {
  claim identical(self, Ride { ..old self, bicycle: @bicycle, aim: @aim, bound_for: none })

  top_speed = @top_speed()
  @bicycle.face(@roads, aim, top_speed)
  @change_aim(aim)
}

// Any new aim takes over from the rumor, if that was leading.
fn Ride.change_aim(edit self, take aim: Aim) { (@aim, @bound_for) = (aim, none) }

pub fn Ride.go_to(edit self, point: Vector) { @steer(:follow(Route(@roads, point))) }
pub fn Ride.visit(edit self, plot: Int) { @go_to(@town.plots[plot].ring_corner(viewpoint)) }

// A bicycle that's coasting slows down for ever, so a crawl counts as a stop.
pub fn Ride.is_stopped(self) -> Bool { @aim is not :follow(_) and @bicycle.speed < 1.0 }

// While a key is held, a crawl is only the start of a ride. It's at rest if its road has run out.
pub fn Ride.is_at_rest(self) -> Bool { @is_stopped() and (@aim is :coast or @bicycle.speed == 0.0) }

// Whether the bicycle has stopped where a guided ride leaves it.
pub fn Ride.is_at_viewpoint(self) -> Bool {
  @aim is :coast and @position().distance_to(@town.plots[@here()].ring_corner(viewpoint)) < 1.0
}

// The next marvel in the story that's still standing, or none if they've all been corrected.
pub fn Ride.next_marvel(self) -> Int? {
  here = @here()
  standing = @town.plot_indexes().filter(plot => @is_standing(plot))
  standing.min_by(plot => (plot <= here, plot))
}

// The way to the next marvel can pass earlier ones, from which the rumor would lead back again.
pub fn Ride.follow_rumor(edit self) {
  claim if (old @bound_for) is some(plot) and (old self).is_standing(plot) {
    identical(self, old self)
  }

  // It's never ignored by a bicycle that's going nowhere, while there's a marvel to go to.
  claim if (old self).next_marvel() is not none { @aim is :follow(_) }

  if @bound_for is some(plot) and @is_standing(plot) { return }
  next = @next_marvel() else return
  @visit(next)
  @bound_for = next
}

// Returns the plots that it corrected.
pub fn Ride.ring_bell(edit self) -> List<Int> {
  claim every plot in 0..@town.plots.size {
    @is_standing(plot) == ((old self).is_standing(plot) and not (old self).is_in_earshot(plot))
  }

  // New revisions are numbered after the earlier ones.
  claim @corrected_at.keys() == (old @corrected_at).keys() + result

  // The lie only moves if its own marvel is corrected.
  claim if not result.has(old @lie.place) { identical(@lie, old @lie) }

  // The bell never strands the rider, or takes away the outlines that lead to the truth.
  claim keeps_every_road(@roads, old @roads)
  claim identical(@town, old @town) and identical(@bicycle, old @bicycle)
  claim identical(@position(), (old self).position())

  heard = @marvels_in_earshot()
  for done, plot in heard {
    invariant every other: Int {
      @corrected_at.has(other) == ((old @corrected_at).has(other) or heard[..done].has(other))
    }

    // So far, each plot that was heard has gone on the end.
    invariant @corrected_at.keys() == (old @corrected_at).keys() + heard[..done]

    @correct(plot)
  }

  // A route that's under way doesn't know about the paths that have just opened. It keeps its stop,
  // so this isn't a change of aim.
  if @aim is :follow(route) { @aim = :follow(Route(@roads, route.stop)) }
  heard
}

fn Ride.correct(edit self, plot: Int) {
  proved require 0 <= plot < @town.plots.size and @is_standing(plot)
  claim @corrected_at.keys() == (old @corrected_at).keys() + [plot]
  claim identical(self, Ride { ..old self, roads: @roads, corrected_at: @corrected_at, lie: @lie })

  // It's an escape if this was the lie's marvel, and another is still standing.
  claim if plot != old @lie.place { identical(@lie, old @lie) }
  claim if plot == old @lie.place and @lie.place != truth {
    @lie.escapes == old @lie.escapes + [Escape { from: plot, to: @lie.place }]
  } else {
    @lie.escapes == old @lie.escapes
  }

  spec before = @roads
  open_paths(edit @roads, @town, plot)
  proof stay_open(@roads, before, @town, @corrected_at.keys())
  @corrected_at[plot] = @seconds
  if plot == @lie.place { @lie.flee(@town, @corrected_at.keys()) }
}

pub fn Ride.revisions(self) -> List<Revision> {
  claim result.size == @corrected_at.size
  claim every i, revision in result {
    revision.number == i + 1
      and revision.plot == @corrected_at.keys()[i]
      and revision.note == @town.spread.versions[revision.plot].telling.note
  }

  plots = @corrected_at.keys()
  List.filled_by(plots.size, i => {
    Revision { number: i + 1, plot: plots[i], note: @town.version(plots[i]).telling.note }
  })
}

pub fn Ride.marvels_in_earshot(self) -> List<Int> {
  claim every plot in 0..@town.plots.size {
    result.has(plot) == (@is_standing(plot) and @is_in_earshot(plot))
  }

  claim every plot in result { 0 <= plot < @town.plots.size and @is_standing(plot) }
  claim every later in 0..result.size {
    every earlier in 0..later { result[earlier] < result[later] }
  }

  heard = @town.plot_indexes().filter(plot => @is_standing(plot) and @is_in_earshot(plot))

  // Without this step, the first claim takes a long search.
  prove every plot in heard { @is_standing(plot) and @is_in_earshot(plot) }
  heard
}
