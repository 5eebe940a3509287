import ./town { Sheet, last_sheet }

fn has_road(roads: Roads, start: Vector, end: Vector) -> Bool {
  roads.corners.any(
    corner => corner.position == start and corner.exits.any(exit => roads.position(exit) == end)
  )
}

test "on every sheet, the roads are just the planned streets and ring roads" {
  set_time_limit(120s)
  for sheet in 1..=last_sheet {
    town = Town(sheet)
    roads = pave(town)
    expect roads.corners.sum(corner => corner.exits.size) == 2 * (21 * 36 + town.streets.size)
    for street in town.streets {
      (start, end) = town.ends_of(street)
      expect has_road(roads, start, end)
    }

    for plot in town.plots {
      expect has_road(roads, plot.ring_corner(sheet % 36), plot.ring_corner((sheet + 1) % 36))
    }
  }
}

test "corrections add just a loop for each marvel, and a path for each of its streets" (
  sheet: Sheet,
) {
  town = Town(sheet)
  var roads = pave(town)
  before = roads.corners.sum(corner => corner.exits.size)
  for plot in 1..=20 { open_paths(edit roads, town, plot) }

  // Three streets end at the truth, which has no paths.
  added = 20 * 36 + 2 * town.streets.size - 3
  expect roads.corners.sum(corner => corner.exits.size) == before + 2 * added
}

test "paths through a corrected lake shorten the way across it, and lengthen no other" {
  town = Town(1)
  var roads = pave(town)
  before = roads.distances_to(0)
  open_paths(edit roads, town, 2)
  after = roads.distances_to(0)

  sea = roads.corner_at(town.plots[4].ring_corner(0))
  expect after[sea] < before[sea] - 10.0
  expect after.all(distance => distance.is_finite())
  for i, distance in before { expect after[i] <= distance }
}
