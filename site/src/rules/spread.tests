fn spread_of(rumor: Rumor) -> Spread {
  var rng = random.new(1)
  Spread(rumor, edit rng)
}

test "the puddle becomes a pond, a lake with a ferry, and a sea with lighthouses and a navy" {
  versions = spread_of(:puddle).versions
  expect versions[..5].map(version => version.source) == [0, 0, 1, 2, 3]
  expect versions[0].centimeters == 60
  expect versions[4].telling.title == "An inland sea with a navy"
  expect versions[4].details
    == [:puddle(:leaf), :puddle(:rowboat), :puddle(:ferry), :puddle(:lighthouse), :puddle(:navy)]
}

test "a district that forks off keeps what came before the fork, and nothing from its neighbor" {
  gulf = spread_of(:puddle).versions[6]
  expect gulf.details.has(:puddle(:ferry)) and not gulf.details.has(:puddle(:lighthouse))
}

test "every story forks into six enormities, and never repeats a detail or a note" {
  story = each(Rumor.all).story()
  expect story.size == 21
  expect story.count(telling => telling.stage == 4) == 6
  expect Set.of(story.map(telling => telling.adds)).size == 21
  expect Set.of(story.map(telling => telling.note)).size == 21
}
