test "north is up, and a pixel leads back to the ground under it" {
  camera = Camera { focus: Vector(10, 0), zoom: 2.0, screen: Vector(800, 600) }
  expect camera.pixel_of(Vector(60, 100)).distance_to(Vector(500, 184)) < 0.001
  expect camera.ground_at(Vector(500, 184)).distance_to(Vector(60, 100)) < 0.001
}

test "the bicycle stays on the screen for a whole tour" {
  screen = each(Vector(1280, 800), Vector(360, 740), Vector(740, 360))
  magnification = each(0.35, 1.0, 2.0)
  var ride = Ride(each(1, 2))
  var camera = Camera.following(ride, screen, magnification)
  for plot in 1..=20 {
    ride.visit(plot)
    while ride.aim is not :coast {
      ride.advance(0.05)
      camera = camera.eased_toward(Camera.following(ride, screen, magnification), 0.05)
      expect camera.can_see(ride.position(), 0.0)
    }
  }
}
