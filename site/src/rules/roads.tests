test "distances follow the shorter way round" {
  var roads = Roads(Vector(0, 0))
  east = roads.extend(0, Vector(4, 0))
  far = roads.extend(east, Vector(4, 3))
  expect roads.distances_to(0) == [0.0, 4.0, 7.0]

  roads.join(far, 0)
  expect roads.distances_to(0) == [0.0, 4.0, 5.0]
  expect roads.corner_at(Vector(4, 3)) == far
}
