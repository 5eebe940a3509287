import ../rules/rumor { Rumor }

test "every marvel is drawn with all of its source's details, larger, and with something new" {
  town = Town(1 + each(0..Rumor.all.size))
  for i in 1..town.plots.size {
    source = town.version(i).source
    (marvel, earlier) = (Marvel(town, i), Marvel(town, source))
    expect marvel.pieces.size > earlier.pieces.size

    // One piece is the subject itself, which is drawn afresh at each stage.
    carried = earlier.pieces.count(
      before => marvel.pieces.any(
        after => after.sketch == before.sketch
          and after.foot == before.foot
          and after.scale.abs() * town.plots[i].radius
            > 1.1 * before.scale.abs() * town.plots[source].radius
      )
    )

    expect carried == earlier.pieces.size - 1
  }
}
