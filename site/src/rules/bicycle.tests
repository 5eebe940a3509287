const speed = 100.0

// A road runs east from the origin for 100, and there forks to the north and the south.
fn t_junction() -> Roads {
  var roads = Roads(Vector(0, 0))
  fork = roads.extend(0, Vector(100, 0))
  _ = roads.extend(fork, Vector(100, 80))
  _ = roads.extend(fork, Vector(100, -60))
  roads
}

fn ride(edit bicycle: Bicycle, aim: Aim, seconds: Int, frame_rate: Int = 60) -> Vector {
  roads = t_junction()
  bicycle.face(roads, aim, speed)
  for _ in 0..seconds * frame_rate {
    if bicycle.pedal(roads, aim, speed, 1.0 / F64(frame_rate)) { break }
  }

  bicycle.position(roads)
}

test "it takes the fork nearest its heading, and stops where the road does" {
  var north = Bicycle(0, 1), south = Bicycle(0, 1)
  expect ride(edit north, :head(Vector(0.8, 0.6)), 5) == Vector(100, 80)
  expect ride(edit south, :head(Vector(0.8, -0.6)), 5) == Vector(100, -60)
  expect south.speed == 0.0
}

test "it turns round when it's pointed the other way" {
  var bicycle = Bicycle(1, 2)
  _ = ride(edit bicycle, :head(Vector(0, 1)), 5)
  expect ride(edit bicycle, :head(Vector(0, -1)), 5) == Vector(100, -60)
}

test "it coasts a little way, and stops" {
  var bicycle = Bicycle(3, 1)
  before = ride(edit bicycle, :head(Vector(0, 1)), 1)
  expect 10.0 < ride(edit bicycle, :coast, 9).distance_to(before) < 15.0
}

test "a route ends beside the chosen point at any frame rate, and can double back" {
  frame_rate = each(2, 60, 240)
  var bicycle = Bicycle(0, 1)
  there =
    ride(edit bicycle, :follow(Route(t_junction(), Vector(130, 50))), 5, frame_rate: frame_rate)
  expect there.distance_to(Vector(100, 50)) < 0.001

  back = ride(edit bicycle, :follow(Route(t_junction(), Vector(90, 30))), 5, frame_rate: frame_rate)
  expect back.distance_to(Vector(100, 30)) < 0.001
  expect bicycle.mileage.is_near(170.0, 0.001)
}
