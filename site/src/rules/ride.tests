import ../art/frame { to_paper }
import ./paving { gates_of, path_corner }
import ./plot { Plot }
import ./riding { arrive_at, finish_route }
import ./town { Street, last_sheet }

test "ringing outside the bakery corrects nothing" (sheet: Sheet) {
  var ride = Ride(sheet)
  expect ride.here() == truth
  expect ride.ring_bell().is_empty()
}

test "ringing beside the lake corrects it once, and leaves the pond and the sea" {
  var ride = Ride(1)
  arrive_at(edit ride, 2)
  expect ride.ring_bell() == [2]
  expect ride.ring_bell().is_empty()
  expect ride.corrected_at.keys() == [2]
}

// Puts the bicycle a share of the way along a street.
fn stop_along(edit ride: Ride, start: Vector, end: Vector, share: F64) {
  ride.bicycle = Bicycle(ride.roads.corner_at(start), ride.roads.corner_at(end))
  ride.go_to(start.toward(end, share))
  finish_route(edit ride)
}

test "the bell is heard from down the street, and from farther off in the suburbs" {
  (plot, heard_at, unheard_at) =
    each((1, 35.0, 50.0), (2, 45.0, 60.0), (3, 65.0, 85.0), (4, 95.0, 115.0))
  var ride = Ride(1)
  (start, end) = ride.town.ends_of(Street { from: plot - 1, to: plot })
  stop_along(edit ride, end, start, unheard_at / start.distance_to(end))
  expect not ride.ring_bell().has(plot)
  stop_along(edit ride, end, start, heard_at / start.distance_to(end))
  expect ride.ring_bell() == [plot]
}

test "one ring between two marvels that are close together corrects both" {
  var ride = Ride(3)
  (start, end) = ride.town.ends_of(Street { from: 1, to: 2 })
  stop_along(edit ride, start, end, 0.48)
  expect ride.ring_bell() == [1, 2]
  expect ride.revisions().map(revision => revision.plot) == [1, 2]
}

fn distance_to_shore(plot: Plot, point: Vector) -> F64 {
  distances = List.filled_by(120, i => {
    angle = F64(3 * i).to_radians()
    point.distance_to(plot.center + Vector.polar(plot.radius * plot.shape.reach(angle), angle))
  })

  distances.min() else panic("a shore has points")
}

// The bell measures straight out from a plot's middle, which can be a little over the shortest way.
test "a marvel hears the bell if its shore is well within reach, and not if it's beyond" (
  sheet: Sheet,
  share: u8,
) {
  set_time_limit(120s)
  var ride = Ride(sheet)
  for street in copy ride.town.streets {
    (start, end) = ride.town.ends_of(street)
    stop_along(edit ride, start, end, F64(share) / 255.0)
    heard = ride.marvels_in_earshot()
    for plot in 1..=20 {
      distance = distance_to_shore(ride.town.plots[plot], ride.position())
      if distance < 0.85 * ride.bell_reach() { expect heard.has(plot) }
      if distance > 1.01 * ride.bell_reach() { expect not heard.has(plot) }
    }
  }
}

test "a revision keeps its number and its note as others are added" {
  var ride = Ride(1)
  for plot in [2, 1, 2, 4] {
    arrive_at(edit ride, plot)
    _ = ride.ring_bell()
  }

  expect ride.revisions() == [
    Revision { number: 1, plot: 2, note: "Puddle. The ferry was a leaf." },
    Revision { number: 2, plot: 1, note: "Puddle." },
    Revision { number: 3, plot: 4, note: "Puddle. Navy stood down." },
  ]
}

test "a resumed ride has the same revisions, and the same ways through them" {
  var ride = Ride(1)
  for plot in [2, 1, 4] {
    arrive_at(edit ride, plot)
    _ = ride.ring_bell()
  }

  resumed = Ride.resumed(1, ride.corrected_at.keys())
  expect resumed.revisions() == ride.revisions() and resumed.roads == ride.roads
}

test "following the rumor visits every marvel, whether or not the bell is rung" {
  var ride = Ride(each(1, 2, 3, 500, 999))
  is_ringing = each(false, true)
  for plot in 1..=20 {
    if not ride.is_standing(plot) { continue }
    expect ride.next_marvel() == plot
    arrive_at(edit ride, plot)
    if is_ringing { expect ride.ring_bell().has(plot) }
  }

  expect ride.next_marvel() == if is_ringing { none } else { some(1) }
}

test "the middle of the sea can be ridden to once it's corrected" {
  var ride = Ride(1)
  middle = ride.town.plots[4].center
  ride.go_to(middle)
  finish_route(edit ride)
  expect ride.position().distance_to(middle) > 300.0

  expect ride.ring_bell() == [4]
  ride.go_to(middle)
  finish_route(edit ride)
  expect ride.position().distance_to(middle) < 25.0
}

test "ringing on the way somewhere doesn't lose the way" {
  var ride = Ride(1)
  arrive_at(edit ride, 2)
  ride.visit(4)
  expect ride.ring_bell() == [2]
  finish_route(edit ride)
  expect ride.here() == 4
}

// Whichever of the arrow keys' eight directions points best.
fn key_for(direction: Vector) -> Vector {
  eighths = (direction.angle().to_degrees() / 45.0).round()
  Vector.polar(1.0, (eighths * 45.0).to_radians())
}

// Steers as someone at a keyboard would, and returns false if a minute of that isn't enough.
fn steer_by_keys(edit ride: Ride, target: Vector, until_on: (Int, Int)? = none) -> Bool {
  var held = Vector {}
  for _ in 0..2000 {
    if ride.position().distance_to(target) < 12.0 { return true }
    if until_on == (ride.bicycle.from, ride.bicycle.to) { return true }
    heading = key_for(target - ride.position())
    if heading != held { ride.steer(:head(heading)) }
    held = heading
    ride.advance(0.03)
  }

  false
}

// On sheets 5 and 7, a ring road bends away from a street just before its mouth.
test "every street can be ridden from either end with the arrow keys" {
  var ride = Ride(each(1, 2, 3, 5, 7))
  for street in copy ride.town.streets {
    (start, end) = ride.town.ends_of(street)
    for (plot, far_end) in [(street.from, end), (street.to, start)] {
      ring = ride.town.plots[plot]
      ride.go_to(ring.ring_corner(ring.gate_toward(far_end) + 3))
      finish_route(edit ride)
      expect steer_by_keys(edit ride, far_end)
    }
  }
}

// Aims for the far end of a turning, from each corner within three of its mouth, facing either way
// round the ring. Returns the sheet and the corner of each start that didn't get there.
fn misses(
  edit ride: Ride,
  gate: Int,
  far_end: Vector,
  ring: fn(Int) -> Vector,
) -> List<(Int, Int)> {
  nearby = List.filled_by(9, i => ride.roads.corner_at(ring((gate + i - 4).floor_mod(36))))
  turning = (nearby[4], ride.roads.corner_at(far_end))
  horizon = ring(gate).toward(far_end, 1000.0)
  var missed = List<(Int, Int)>()
  for start in 1..=7 {
    // Beside the mouth, the key that points along the turning has to take it too. From farther off,
    // that key may be the one for the ring road itself.
    targets: List<Vector> = if 3 <= start <= 5 { [far_end, horizon] } else { [far_end] }
    for ahead in [start - 1, start + 1] {
      for target in targets {
        ride.bicycle = Bicycle(nearby[start], nearby[ahead])
        if not steer_by_keys(edit ride, target, until_on: turning) {
          missed.push((ride.town.sheet, nearby[start]))
        }
      }
    }
  }

  missed
}

test "on every sheet, the arrow keys can turn into every street from either side" {
  set_time_limit(300s)
  for sheet in 1..=last_sheet {
    var ride = Ride(sheet)
    for street in copy ride.town.streets {
      (start, end) = ride.town.ends_of(street)
      (from, to) = (ride.town.plots[street.from], ride.town.plots[street.to])
      expect misses(edit ride, from.gate_toward(to.center), end, i => from.ring_corner(i)) == []
      expect misses(edit ride, to.gate_toward(from.center), start, i => to.ring_corner(i)) == []
    }
  }
}

fn with_every_path_open(sheet: Sheet) -> Ride {
  var ride = Ride(sheet)
  for plot in 1..=20 { open_paths(edit ride.roads, ride.town, plot) }

  ride
}

test "on every sheet, the arrow keys can take every path into a corrected marvel, and out of it" {
  set_time_limit(300s)
  for sheet in 1..=last_sheet {
    var ride = with_every_path_open(sheet)
    for index in 1..=20 {
      plot = copy ride.town.plots[index]
      for gate in gates_of(ride.town, index) {
        expect misses(edit ride, gate, path_corner(plot, gate), i => plot.ring_corner(i)) == []
        expect misses(edit ride, gate, plot.ring_corner(gate), i => path_corner(plot, i)) == []
      }
    }
  }
}

// Comes a third of the way round a ring road, and presses one key `early` corners before a street.
// The ground is foreshortened, so the key is chosen by how the street looks on the screen.
fn turns_at_speed(edit ride: Ride, plot: Plot, other: Plot, way: Int, early: Int) -> Bool {
  gate = plot.gate_toward(other.center)
  far_end = ride.roads.corner_at(other.ring_corner(other.gate_toward(plot.center)))
  run_up =
    List.filled_by(13, i => ride.roads.corner_at(plot.ring_corner((gate - way * i).floor_mod(36))))
  ride.bicycle = Bicycle(run_up[12], run_up[11])
  ride.go_to(plot.ring_corner(gate))
  while ride.bicycle.from != run_up[early] { ride.advance(0.01) }

  ride.steer(:head(key_for(to_paper(ride.roads.span(run_up[0], far_end)))))
  for _ in 0..300 {
    ride.advance(0.016)
    if ride.bicycle.to == far_end { return true }
  }

  false
}

test "a rider at full speed can turn into every street with the key that points along it" {
  set_time_limit(120s)
  var ride = Ride(each(1, 2, 3, 5, 7))
  for street in copy ride.town.streets {
    (from, to) = (copy ride.town.plots[street.from], copy ride.town.plots[street.to])
    for way in [1, -1] {
      for early in 1..=3 {
        expect turns_at_speed(edit ride, from, to, way, early)
        expect turns_at_speed(edit ride, to, from, way, early)
      }
    }
  }
}

test "no turning lures the bicycle back from a key that points along its road" (sheet: Sheet) {
  var ride = with_every_path_open(sheet)
  for from, corner in copy ride.roads.corners {
    for to in corner.exits {
      for bicycle in [Bicycle(from, to), Bicycle(to, from)] {
        ride.bicycle = bicycle
        ride.steer(:head(key_for(ride.roads.span(from, to))))
        expect ride.bicycle.to == to
      }
    }
  }
}

test "the arrow keys can ride right round every ring road, past all its turnings" (sheet: Sheet) {
  var ride = with_every_path_open(sheet)
  for plot in copy ride.town.plots {
    for way in [1, -1] {
      lap = List.filled_by(38, i => ride.roads.corner_at(plot.ring_corner((way * i).floor_mod(36))))
      ride.bicycle = Bicycle(lap[0], lap[1])

      // The rider gets up to speed, and from then on points along the next piece of road.
      ride.steer(:head(key_for(ride.roads.span(lap[0], lap[1]))))
      for _ in 0..11 { ride.advance(0.01) }

      for i in 1..=36 {
        ride.steer(:head(key_for(ride.roads.span(lap[i], lap[i + 1]))))
        for _ in 0..200 {
          if ride.bicycle.to == lap[i] { ride.advance(0.01) }
        }

        expect ride.bicycle.to == lap[i + 1]
      }
    }
  }
}

type Move = head(degrees: u16) | click(x: i8, y: i8) | let_go | ring

fn make(edit ride: Ride, move: Move) {
  match move {
    :head(degrees) => ride.steer(:head(Vector.polar(1.0, F64(degrees).to_radians())))
    :click(x, y) => ride.go_to(Vector(F64(x), F64(y)) * 20.0)
    :let_go => ride.steer(:coast)
    :ring => _ = ride.ring_bell()
  }
}

test "the same moves give the same ride, however late they're made" (
  sheet: Sheet,
  delay: u32,
  moves: List<Move>,
) {
  set_time_limit(120s)
  var early = Ride(sheet), late = Ride { ..Ride(sheet), seconds: F64(delay) }
  for move in moves {
    make(edit early, move)
    make(edit late, move)
    for _ in 0..6 {
      early.advance(0.25)
      late.advance(0.25)
    }

    expect late.bicycle == early.bicycle and late.revisions() == early.revisions()
  }
}

test "no way of riding leaves the road, or enters a standing marvel" (
  sheet: Sheet,
  moves: List<Move>,
) {
  var ride = Ride(sheet)
  for move in moves {
    make(edit ride, move)
    for _ in 0..12 {
      ride.advance(0.25)
      (from, to) = (ride.roads.position(ride.bicycle.from), ride.roads.position(ride.bicycle.to))
      expect ride.position().nearest_on_line(from, to).distance_to(ride.position()) < 0.001

      here = ride.here()
      expect not ride.is_standing(here) or ride.town.plots[here].gap_to(ride.position()) > 0.0
    }
  }
}

fn parked(take ride: Ride, spot: Spot) -> Ride {
  ride.park_at(spot)
  ride
}

test "on every sheet, a bicycle that's parked at a guided stop is exactly there, facing as it was" {
  set_time_limit(300s)
  for sheet in 1..=last_sheet {
    var ride = Ride(sheet)
    fresh = Ride(sheet)
    for plot in List.filled_by(21, i => (i + 1) % 21) {
      arrive_at(edit ride, plot)
      again = parked(fresh, ride.spot())
      expect again.is_at_viewpoint() and again.position().distance_to(ride.position()) < 0.000001

      // Two pieces of a ring road can be less than a degree apart, which a spot can't tell.
      expect again.heading().dot(ride.heading()) > F64(1).to_radians().cos()
    }
  }
}

test "after any ride, a spot finds the bicycle again, whatever order the paths were opened in" (
  sheet: Sheet,
  moves: List<Move>,
) {
  set_time_limit(120s)
  var ride = Ride.resumed(sheet, [1, 7, 14])
  for move in moves {
    make(edit ride, move)
    for _ in 0..5 { ride.advance(0.25) }

    again = parked(Ride.resumed(sheet, ride.corrected_at.keys().reversed()), ride.spot())
    expect again.position().distance_to(ride.position()) < 1.5
    expect again.heading().dot(ride.heading()) > 0.999
  }
}

test "a spot on a path that isn't open gives the nearest of its marvel's ring road" {
  var ride = Ride.resumed(1, [4])
  sea = copy ride.town.plots[4]
  ride.go_to(path_corner(sea, each(0, 9, 22)))
  finish_route(edit ride)
  expect ride.position().distance_to(sea.center) < 25.0

  again = parked(Ride(1), ride.spot())
  nearest = Route(again.roads, ride.position()).stop.distance_to(ride.position())
  expect again.position().distance_to(ride.position()) < nearest + 2.0
  expect again.here() == 4 and sea.gap_to(again.position()) > 0.0
}

test "any spot at all is a place on a road, from which the bakery can be reached" (
  sheet: Sheet,
  spot: Spot,
) {
  var ride = parked(Ride(sheet), spot)
  expect Route(ride.roads, ride.position()).stop.distance_to(ride.position()) < 0.001
  arrive_at(edit ride, truth)
}

// The way that it's going a moment before it arrives, which ever shorter frames creep up on.
fn last_way(take ride: Ride) -> Vector {
  var seconds = 0.25
  while seconds > 0.00001 {
    var later = ride
    later.advance(seconds)
    if later.aim is :coast { seconds /= 2.0 } else { ride = later }
  }

  ride.heading()
}

type Errand = visit(plot: u8) | click(x: i8, y: i8)

fn set_off(edit ride: Ride, errand: Errand) {
  match errand {
    :visit(plot) => ride.visit(Int(plot) % ride.town.plots.size)
    :click(x, y) => ride.go_to(Vector(F64(x), F64(y)) * 20.0)
  }
}

test "a guided ride ends facing the way that it was going, whatever its frames" (
  sheet: Sheet,
  errand: Errand,
  has_paths: Bool,
  milliseconds: [u8; 5],
) {
  set_time_limit(120s)
  var ride = if has_paths { with_every_path_open(sheet) } else { Ride(sheet) }
  set_off(edit ride, errand)
  way = last_way(ride)
  while ride.aim is not :coast {
    for frame in milliseconds { ride.advance(F64(Int(frame) + 1) / 1000.0) }
  }

  expect ride.heading() == way
}

test "on every sheet, being led to where it's standing doesn't turn the bicycle" {
  set_time_limit(300s)
  for sheet in 1..=last_sheet {
    var ride = Ride(sheet)
    for plot in ride.town.plot_indexes() {
      if plot != truth { arrive_at(edit ride, plot) }
      for start in [ride, parked(ride, ride.spot())] {
        var again = copy start
        arrive_at(edit again, plot)
        expect (sheet, plot, again.spot()) == (sheet, plot, start.spot())
      }
    }
  }
}

test "from any stop, F in every frame gets to the marvel that the first F chose" (
  sheet: Sheet,
  start: u8,
  corrected: List<u8>,
) {
  set_time_limit(120s)
  var ride = Ride.resumed(sheet, corrected.map(plot => Int(plot) % 21))
  arrive_at(edit ride, Int(start) % 21)
  marvel = ride.next_marvel() else return
  var patient = copy ride
  patient.visit(marvel)
  for _ in 0..600 {
    if ride.here() == marvel { return }
    ride.follow_rumor()
    ride.advance(0.1)
    patient.advance(0.1)
    expect ride.bicycle == patient.bicycle
  }

  panic("the route took over a minute")
}

// F is tried on a copy before each move, and a move of none is F itself.
test "F only leaves a ride alone on its own way to a standing marvel that hasn't been named" (
  sheet: Sheet,
  moves: List<(Move?, u8)>,
) {
  set_time_limit(120s)
  var ride = Ride(sheet), awaited: Int? = none
  for (move, frames) in moves {
    var wanted = copy ride, pressed = ride
    if awaited is none and ride.next_marvel() is some(marvel) { wanted.visit(marvel) }
    pressed.follow_rumor()
    expect pressed.aim == wanted.aim and pressed.bicycle == wanted.bicycle

    if move is some(other) {
      make(edit ride, other)
      if other is not :ring { awaited = none }
    } else {
      awaited = awaited else ride.next_marvel()
      ride = pressed
    }

    for _ in 0..frames % 16 {
      ride.advance(0.25)
      if ride.here() == awaited { awaited = none }
    }

    if awaited is some(marvel) and not ride.is_standing(marvel) { awaited = none }
  }
}
