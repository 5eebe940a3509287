// These read the canvas's pixels, at points that were worked out from the town's plan.
import test_tabs { BoundingBox, BrowserTab, TestColor, css, wait }
import ./helpers {
  Unwritten, camera_shown, click_on_sheet, open_town, place, remark, ride_by, tally,
}
import ./paint/camera { Camera }
import ./paint/lettering { Words }
import ./rules/ride { Ride }
import ./rules/riding { ride_beside }

with test_tabs

const window_size = Vector { x: 1280.0, y: 800.0 }
const road = TestColor { r: 0x0d, g: 0x34, b: 0x70, a: 255 }

fn color(tab: BrowserTab, pixel: Vector) -> TestColor {
  tab.color_at(css("canvas"), pixel.x, pixel.y)
}

// The paper has almost no red in it, so this finds any line that passes through a point.
fn reddest_near(tab: BrowserTab, pixel: Vector) -> TestColor {
  around = List.filled_by(25, i => color(tab, pixel + Vector(F64(i % 5 - 2), F64(i / 5 - 2))))
  around.max_by(found => found.r) else panic("there are 25 pixels")
}

test "a corrected pond leaves a faint shore, a puddle and a note" {
  set_time_limit(120s)
  (pond, camera) = (Ride(1).town.plots[1], Camera.following(ride_beside(1, 1), window_size, 1))
  northeast = Vector.polar(pond.shape.reach(0.4), 0.4)
  shore = camera.pixel_of(pond.center + northeast * pond.radius)
  puddle_edge = camera.pixel_of(pond.center + northeast * 14.0)
  note_leader = camera.pixel_of(pond.center) - Vector(0, 40)

  tab = open_town()
  ride_by(tab, "Follow the rumor")
  expect reddest_near(tab, shore).r > 200
  expect reddest_near(tab, note_leader).r < 200

  // It folds down, and doesn't just vanish.
  tab.click("Ring")
  wait(500ms)
  expect reddest_near(tab, shore).r > 200

  wait(2500ms)
  expect 50 < reddest_near(tab, shore).r < 110
  expect reddest_near(tab, puddle_edge).r > 200
  leader = reddest_near(tab, note_leader)
  expect leader.r > leader.b + 40
}

test "the three streets from the bakery are drawn where they can be ridden" {
  set_time_limit(120s)
  sheet = each(1, 2, 3)
  start = Ride(sheet)
  camera = Camera.following(start, window_size, 1)
  tab = open_town("/?sheet={sheet}")
  for street in start.town.streets.filter(street => street.from == 0) {
    (from, to) = start.town.ends_of(street)
    expect [0.3, 0.4, 0.5].any(share => color(tab, camera.pixel_of(from.toward(to, share))) == road)
  }
}

test "another sheet is drawn with its own marvels" {
  set_time_limit(120s)
  tab = open_town()
  tab.click("Other rumors")
  tab.click("It was a slightly large goose")
  wait(1s)

  start = Ride(3)
  (goose, camera) = (start.town.plots[7], Camera.following(start, window_size, 1))
  beak = camera.pixel_of(goose.center) + Vector(0.5, -1.04) * (goose.radius * camera.zoom)
  expect color(tab, beak) == TestColor { r: 0xf2, g: 0xf7, b: 0xff, a: 255 }
}

test "clicking the sea on the whole sheet rides to it" {
  set_time_limit(120s)
  town = Ride(1).town
  tab = open_town()
  click_on_sheet(tab, town, town.plots[4].center)
  expect tab.attribute("Whole sheet", "aria-pressed") == "false"
  wait(18s)
  expect place(tab) == "An inland sea with a navy"
}

test "a bell that's rung halfway along the longest street isn't heard" {
  set_time_limit(120s)
  town = Ride(1).town
  streets = town.streets.map(street => town.ends_of(street))
  (start, end) = streets.max_by(ends => ends.0.distance_to(ends.1)) else panic("there are streets")
  tab = open_town()
  click_on_sheet(tab, town, start.toward(end, 0.5))
  wait(22s)
  tab.click("Ring")
  expect remark(tab) == "Nothing is near enough to hear." and tally(tab) == "0 of 20"
}

// A row of pixels across the houses to the north.
fn skyline(tab: BrowserTab) -> List<TestColor> {
  List.filled_by(30, i => color(tab, Vector(16.0 * F64(i), 90)))
}

test "the keyboard can zoom" {
  set_time_limit(120s)
  tab = open_town()
  before = skyline(tab)
  tab.press("-")
  wait(3s)
  expect skyline(tab) != before
}

test "each key has the same outcome as its button" {
  set_time_limit(120s)
  (by_key, by_mouse) = (open_town(), open_town())
  for tab in [by_key, by_mouse] { tab.resize(480, 400) }
  for (key, button) in [
    ("f", "Follow the rumor"),
    ("space", "Ring"),
    ("t", "Smaller things"),
    ("l", "Chase the lie"),
    ("m", "Whole sheet"),
    ("r", "Revisions"),
    ("n", "Other rumors"),
    ("?", "Help"),
  ] {
    by_key.press(key)
    by_mouse.click(button)
    wait(5s)
    expect by_key.screen() == by_mouse.screen()
    for tab in [by_key, by_mouse] { tab.press("escape") }
  }
}

test "the keys and the wheel both zoom all the way in and out" with Words = Unwritten {} {
  set_time_limit(120s)
  by_key = each(false, true)
  tab = open_town()
  usual = camera_shown().zoom
  for (key, pixels, limit) in [("+", -300.0, 2.0), ("-", 300.0, 0.35)] {
    for _ in 0..8 {
      if by_key { tab.press(key) } else { tab.scroll_by(css("canvas"), 0, pixels) }
    }

    wait(3s)
    expect camera_shown().zoom.is_near(limit * usual, 0.001)
  }
}

// Rides to a corner of the ring road round sheet 3's first enormity, and returns where that is.
fn stop_by_enormity(tab: BrowserTab, corner: Int) -> Vector {
  town = Ride(3).town
  stop = town.plots[4].ring_corner(corner)
  tab.resize(1280, 800)
  click_on_sheet(tab, town, stop)
  tab.resize(480, 400)
  wait(15s)
  stop
}

fn panels_over(tab: BrowserTab, ground: Vector, width: Int, height: Int) -> List<BoundingBox> {
  tab.resize(width, height)
  wait(2s)
  pixel = camera_shown().pixel_of(ground)
  wheels = BoundingBox { x: pixel.x - 12.0, y: pixel.y - 12.0, width: 24.0, height: 16.0 }
  tab.bounding_boxes(css(".panel, button")).filter(panel => panel.overlaps(wheels))
}

test "the title block doesn't hide the bicycle on a phone" with Words = Unwritten {} {
  set_time_limit(120s)
  tab = open_town("/?sheet=3")
  expect panels_over(tab, stop_by_enormity(tab, 30), 740, 360) == []
}

test "the bicycle shows on every side of an enormity, in any window" with Words = Unwritten {} {
  set_time_limit(600s)
  tab = open_town("/?sheet=3")
  for corner in [0, 9, 18, 23, 27, 31] {
    stop = stop_by_enormity(tab, corner)
    for (width, height) in [(320, 568), (360, 740), (568, 320), (740, 360), (1280, 600)] {
      expect panels_over(tab, stop, width, height) == []
    }
  }
}
