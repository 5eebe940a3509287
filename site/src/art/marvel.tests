import ../rules/rumor { Rumor }

test "every marvel is drawn with all of its source's details, larger, and with something new" {
  town = Town(1 + each(0..Rumor.all.size))
  for i in 1..town.plots.size {
    source = town.version(i).source
    (marvel, earlier) = (Marvel(town, i), Marvel(town, source))
    expect marvel.pieces.size > earlier.pieces.size

    // One piece is the subject itself, which is drawn afresh at each stage.
    carried = earlier.pieces.count(
      before => marvel.pieces.any(
        after => after.sketch == before.sketch
          and after.foot == before.foot
          and after.scale.abs() * town.plots[i].radius
            > 1.1 * before.scale.abs() * town.plots[source].radius
      )
    )

    expect carried == earlier.pieces.size - 1
  }
}

test "every marvel shows the dashed outline of each size that it grew from, to scale" {
  town = Town(1 + each(0..Rumor.all.size))
  for i in 1..town.plots.size {
    strokes = Marvel(town, i).pieces.flat_map(piece => piece.sketch)
    var earlier = i
    while earlier != truth {
      earlier = town.version(earlier).source
      outline = subject_of(town, earlier).outline
      scale = town.plots[earlier].radius / town.plots[i].radius
      expect strokes.any(
        stroke => stroke.ink == :dashed
          and stroke.path == outline
          and stroke.frame.up.y.is_near(scale, 0.0001)
      )
    }
  }
}

test "each marvel is dimensioned at the size that was told, and its newest detail is labeled" {
  marvels = [0, 1, 2, 3, 4].map(plot => Marvel(Town(1), plot))
  expect marvels.map(marvel => marvel.figure)
    == ["60 cm", "14.4 m", "900.0 m", "24.2 km", "401.8 km"]
  expect marvels[2].label == "Ferry, 400 passengers" and marvels[4].label == "Home fleet"
}
