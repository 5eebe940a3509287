import ../rules/paving { pave }

test "nothing is built on a road" {
  town = Town(each(1, 2, 3, 999))
  roads = pave(town)
  fixtures = townscape(town)
  expect fixtures.size > 500
  for corner in roads.corners {
    for exit in corner.exits {
      expect fixtures.all(fixture => {
        nearest = fixture.foot.nearest_on_line(corner.position, roads.position(exit))
        nearest.distance_to(fixture.foot) > fixture.radius
      })
    }
  }
}
