import ./plot { ring_size, road_width }

test "on every sheet, no marvel covers any part of a street or a ring road" {
  for sheet in 1..=last_sheet {
    town = Town(sheet)
    for street in town.streets {
      (start, end) = town.ends_of(street)
      expect start.distance_to(end) > 60.0
      for step in 0..=20 { expect is_clear(town, start.toward(end, F64(step) / 20.0)) }
    }

    for plot in town.plots {
      for i in 0..ring_size {
        expect is_clear(town, plot.ring_corner(i).toward(plot.ring_corner(i + 1), 0.5))
      }
    }
  }
}

fn is_clear(town: Town, point: Vector) -> Bool {
  town.plots.all(
    plot => plot.center.distance_to(point) > plot.radius + road_width
      or plot.gap_to(point) > road_width / 2.0
  )
}

test "on every sheet, a ride toward smaller things can only end at the truth" {
  for sheet in 1..=last_sheet {
    town = Town(sheet)
    dead_ends = town.plot_indexes().filter(i => not has_smaller_neighbor(town, i))
    expect dead_ends == [truth]
  }
}

fn has_smaller_neighbor(town: Town, plot: Int) -> Bool {
  town.streets.any(
    street => (street.from == plot or street.to == plot)
      and town.plots[street.from + street.to - plot].radius < town.plots[plot].radius
  )
}

test "a sheet always gives the same town, and another sheet gives another" {
  expect Town(7) == Town(7)
  expect Town(7).plots != Town(10).plots
}
