// These look for the lie among the canvas's pixels.
import test_tabs { BrowserTab, css, wait }
import ../helpers { Viewport, all_but, box_of, chase, open_saved, panels_in, view_of_lie }

with test_tabs

// Its hat, its head and its coat are solid white, as nothing else near a ring road is.
fn is_lie_in(tab: BrowserTab, area: Area) -> Bool {
  Area { low, high } = area.grown(-2)
  size = high - low
  [(0.37, 0.08), (0.39, 0.2), (0.4, 0.33), (0.39, 0.42)].all(((x, y)) => {
    color = tab.color_at(css("canvas"), low.x + x * size.x, low.y + y * size.y)
    color.r > 200 and color.g >= color.r
  })
}

// Where the lie should be on the screen, once it has been chased and while it's still calling.
fn area_when_found(tab: BrowserTab, take ride: Ride) -> Area {
  camera = view_of_lie(tab, edit ride, settling: 2500ms)
  liar_area(camera, ride.town, ride.lie.place)
}

test "the lie is drawn at its stop, and rides off when the bell rings" {
  set_time_limit(300s)
  (sheet, width, height) = each((1, 1280, 800), (2, 320, 568), (2, 568, 320))
  tab = open_saved(sheet, [])
  tab.resize(width, height)
  lie = area_when_found(tab, Ride(sheet))
  expect Viewport(tab).shows(box_of(lie))
  expect is_lie_in(tab, lie)
  tab.press("space")
  wait(500ms)
  expect not is_lie_in(tab, lie)
}

// Whether it's waiting at Atlantis or at the abyss, on the whole of sheet 1.
fn hideouts_drawn(tab: BrowserTab) -> List<Int> {
  town = Town(1)
  camera = Camera.over(town, panels_in(tab))
  [13, 10].filter(plot => is_lie_in(tab, liar_area(camera, town, plot)))
}

test "on the whole sheet it takes a while to reach its new place, except after a reload" {
  set_time_limit(300s)
  tab = open_saved(1, [])
  chase(tab)
  wait(2500ms)
  tab.press("m")
  wait(4s)
  expect hideouts_drawn(tab) == [13]

  tab.press("space")
  wait(500ms)
  expect hideouts_drawn(tab) == []
  if each(false, true) {
    tab.reload()
    tab.press("m")
    wait(3s)
  } else {
    wait(20s)
  }

  expect hideouts_drawn(tab) == [10]
}

test "the lie is drawn at the duck pond, and at the bakery" {
  set_time_limit(300s)
  corrected = each(all_but([13, 14]) + [13], all_but([]))
  tab = open_saved(1, corrected)

  // The bicycle starts at the bakery, and has to leave before it can be called to there again.
  tab.key_down("down")
  wait(2s)
  tab.key_up("down")
  wait(3s)
  expect is_lie_in(tab, area_when_found(tab, Ride.resumed(1, corrected)))
}

test "with reduced motion, the lie is simply at its new place" {
  set_time_limit(300s)
  tab = open_saved(1, [])
  tab.set_reduced_motion(true)
  chase(tab)
  wait(2500ms)
  tab.press("m")
  wait(4s)
  expect hideouts_drawn(tab) == [13]
  tab.press("space")
  wait(250ms)
  expect hideouts_drawn(tab) == [10]
}
