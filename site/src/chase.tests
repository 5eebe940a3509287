// These ride after the lie, and listen to it.
import test_tabs { BrowserTab, becomes_true, css, wait }
import ./helpers {
  Unwritten, all_but, calls_within, camera_shown, chase, figures, open_corrected, open_saved,
  open_town, panels_in, place, record, remark, ride_by, warning, windows,
}
import ./paint/lettering { Words }
import ./rules/paving { ring_road }
import ./rules/ride { Ride }
import ./rules/rumor { Rumor }
import ./rules/vector { Vector }

with test_tabs

test "L leads to Atlantis, where the lie calls once and then waits for half an hour" {
  set_time_limit(600s)
  tab = open_town()
  tab.resize(200, 200)
  chase(tab)
  expect place(tab) == "Atlantis" and figures(tab)[0] == "438.7 km" and figures(tab)[3] == "0 of 20"
  expect remark(tab) == "The lie: And this is it in a dry year."
  wait(3s)
  tab.press("l")
  tab.set_frame_rate(1)
  expect not calls_within(tab, 30m)
  expect record(tab) == "The lie is at: Atlantis. Escapes: 0."

  tab.press("space")
  expect remark(tab) == "Corrected: Atlantis. The lie got away."
  expect record(tab)
    == "The lie is at: An abyss with a kraken. Borrowed from: Atlantis. Escapes: 1."
}

test "the lie calls again on another visit, and not to a rider who only passes" {
  set_time_limit(120s)
  tab = open_saved(1, all_but([1]))
  tab.resize(480, 400)
  chase(tab)
  expect remark(tab) == "The lie: It's a pond at the very least. Feel my sock."
  wait(3s)

  // Riding on a little is still the same visit.
  tab.key_down("down")
  wait(250ms)
  tab.key_up("down")
  expect not calls_within(tab, 5s) and tab.count(css(".is-heard")) == 1

  ride_by(tab, "Smaller things")
  tab.press("l")
  expect becomes_true(5s, () => tab.count(css(".is-heard")) == 1 and place(tab) != "A puddle")
  tab.press("t")
  expect not calls_within(tab, 5s) and place(tab) == "A puddle"
  chase(tab)
}

test "the lie calls to a rider who coasts to a stop, once a ring's remark has had its time" {
  set_time_limit(120s)
  tab = open_saved(1, all_but([7]))
  tab.resize(480, 400)
  tab.press("space")
  tab.key_down("down")
  wait(1500ms)
  tab.key_up("down")
  wait(1250ms)
  expect remark(tab) == "Puddle. No change." and tab.count(css(".is-heard")) == 1
  expect calls_within(tab, 750ms)
}

test "with nothing left standing, L leads to the bakery and the lie owns up" {
  set_time_limit(120s)
  tab = open_corrected(1, 19)
  tab.resize(480, 400)
  chase(tab)
  tab.press("space")
  wait(5s)
  expect tab.is_visible("As built")
  chase(tab)
  expect place(tab) == "A puddle" and not tab.is_visible("As built")
  expect remark(tab) == "The lie: All right. I made it up. It was a puddle."
}

test "a chase that's under way keeps its destination when the lie gets away" {
  set_time_limit(120s)
  tab = open_town("/?sheet=3")
  tab.resize(480, 400)
  tab.press("l")
  expect becomes_true(30s, () => place(tab) == "The Goose Emperor")
  expect becomes_true(5s, () => tab.count(css(".is-heard")) == 1) and remark(tab) == ""
  tab.press("space")
  expect remark(tab) == "Corrected: The Goose Emperor. The lie got away."
  expect not calls_within(tab, 20s) and figures(tab)[0] == "3.3 km"
  expect record(tab)
    == "The lie is at: A metropolitan goose. Borrowed from: The Goose Emperor. Escapes: 1."
}

test "an escape that can't be stored says so last, and a reload undoes it" {
  set_time_limit(120s)
  (width, height) = each((320, 568), (568, 320))
  tab = open_town("/?sheet=2")
  tab.resize(width, height)
  tab.set_storage_full(true)
  tab.click("Chase the lie")
  expect calls_within(tab, 30s)
  tab.click("Ring")
  expect remark(tab) == "Corrected: A mountain range with a yeti. The lie got away." + warning
  expect record(tab).starts_with("The lie is at: A volcano with a dragon.")
  tab.reload()
  expect record(tab) == "The lie is at: A mountain range with a yeti. Escapes: 0."
}

test "the Goose Emperor keeps clear of the basket's detail, and stays put as the call ends"
    with Words = Unwritten {} {
  set_time_limit(120s)
  tab = open_town("/?sheet=3")
  chase(tab)
  wait(1750ms)
  calling = camera_shown()
  expect place(tab) == "The Goose Emperor" and remark(tab) == "The lie: You should see the gander."
  expect tab.bounding_box(css(".call-space")) == tab.bounding_box(css(".handlebars p"))

  // Its wall is inside its ring road.
  ride = Ride(3)
  emperor = ride.town.plots[ride.lie.place]
  inset = panels_in(tab).inset else panic("a large window has the detail")
  expect ring_road(emperor).all(corner => calling.pixel_of(corner).x > inset.high.x)

  wait(5s)
  after = camera_shown()
  expect remark(tab) == ""
  expect ring_road(emperor)
    .all(corner => after.pixel_of(corner).distance_to(calling.pixel_of(corner)) < 1.0)
}

test "the call doesn't move the view in any window, close up or on the whole sheet"
    with Words = Unwritten {} {
  set_time_limit(600s)
  tab = open_saved(3, [4])
  chase(tab)
  for (width, height) in windows {
    tab.resize(width, height)
    for is_whole_sheet in [false, true] {
      tab.reload()
      if is_whole_sheet { tab.press("m") }
      wait(2250ms)
      calling = camera_shown()
      expect remark(tab).starts_with("The lie:")
      wait(1500ms)
      after = camera_shown()
      expect remark(tab) == "" and after.zoom.is_near(calling.zoom, 0.01 * after.zoom)
      expect after.pixel_of(calling.ground_at(Vector {})).length() < 1.0
    }
  }
}

test "Help lists the key" {
  set_time_limit(120s)
  tab = open_town()
  tab.click("Help")
  expect tab.texts(css("dialog")).join("").contains("Chase the lie L ")
}

test "the lie has its own line for each story and stage" {
  lines = Rumor.all.flat_map(rumor => [0, 1, 2, 3, 4].map(stage => rumor.call_at(stage)))
  expect Set.of(lines).size == 15
}
