// These read the words that the page writes on its canvas.
import test_tabs { BrowserTab, wait }
import ../helpers { Unwritten, open_town, ride_by }
import ./lettering { Inscription, Words }

with test_tabs, Words = Unwritten {}

// What the next few frames write in red pencil, at full strength, just above a point on the ground.
fn pencil_above(spot: Vector) -> List<Text> {
  earlier = Words.ink.calls.size
  wait(250ms)
  var words = Set<Text>()
  for call in Words.ink.calls[earlier..] {
    Inscription { lettering, text, middle, opacity, .. } = call.args.inscription
    camera = call.args.pen.camera
    offset = middle - camera.pixel_of(spot)
    room = if camera.is_far_off() { Vector(1, 20) } else { Vector(170, 130) }
    is_above = offset.x.abs() < room.x and -room.y < offset.y < 0.0
    if is_above and lettering.color == red_pencil and opacity == 1.0 { words.add(text) }
  }

  words.keys()
}

fn ring(tab: BrowserTab) {
  tab.click("Ring")
  wait(3s)
}

// Each word is slow to pass to a test, and a small window has fewer of them.
fn open_beside_second_marvel(sheet: Int) -> BrowserTab {
  tab = open_town("/?sheet={sheet}")
  tab.resize(600, 420)
  for _ in 0..2 { ride_by(tab, "Follow the rumor") }

  tab
}

test "each corrected marvel gets its own note and number, and keeps them" {
  set_time_limit(300s)
  spots = Town(1).plots.map(plot => plot.center)
  tab = open_beside_second_marvel(1)
  expect pencil_above(spots[2]) == []
  ring(tab)
  expect pencil_above(spots[2]) == ["Puddle.", "The ferry was a leaf.", "1"]

  ride_by(tab, "Smaller things")
  ring(tab)
  expect pencil_above(spots[1]) == ["Puddle.", "2"]

  // The rumor now leads past the corrected lake.
  ride_by(tab, "Follow the rumor")
  ring(tab)
  expect pencil_above(spots[3]) == ["Puddle.", "Other side located.", "3"]
  expect pencil_above(spots[2]) == ["Puddle.", "The ferry was a leaf.", "1"]

  // From far off, there's only room for the verdict.
  tab.resize(1280, 800)
  ride_by(tab, "Whole sheet")
  expect pencil_above(spots[2]) == ["Puddle."] and pencil_above(spots[4]) == []
}

test "a corrected molehill or goose gets its own note" {
  set_time_limit(300s)
  (sheet, verdict, remark) =
    each((2, "Molehill.", "Goats removed."), (3, "Goose.", "Not in service."))
  ring(open_beside_second_marvel(sheet))
  expect pencil_above(Town(sheet).plots[2].center) == [verdict, remark, "1"]
}

test "a note is still brief at a stop, once the rider has zoomed far out" {
  set_time_limit(300s)
  tab = open_town("/?sheet=1&at=154_-2136_316")
  tab.resize(600, 420)
  for _ in 0..5 { tab.press("-") }

  ring(tab)
  expect pencil_above(Town(1).plots[10].center) == ["Puddle."]
}
