// These compare what each marvel's own lines take up with the boxes of the page's panels.
import test_tabs { BoundingBox, BrowserTab, css, wait }
import ./art/area { Area }
import ./art/frame { Frame, to_paper }
import ./art/measuring { borrowed_pieces, corners, lenders_to, points_reached }
import ./art/marvel { Marvel }
import ./helpers {
  Unwritten, Viewport, box_of, camera_shown, click_at, open_corrected, open_town, panels_in, place,
  windows,
}
import ./paint/camera { Camera }
import ./paint/lettering { Words }
import ./paint/liar { liar_area }
import ./rules/paving { ring_road }
import ./rules/plot { road_width }
import ./rules/ride { Ride }
import ./rules/town { Town, last_sheet }
import ./rules/vector { Vector }

with test_tabs, Words = Unwritten {}

// How far each marvel's pieces reach as they move, whatever it has borrowed.
fn reaches_in(town: Town) -> List<List<Vector>> {
  town.plot_indexes().map(index => {
    own = Marvel(town, index).pieces
    loans = lenders_to(town, index).flat_map(lender => borrowed_pieces(town, index, lender))
    corners((own + loans).flat_map(points_reached))
  })
}

// The marvels that don't show in full, with their tops and their ring roads.
fn hidden(town: Town, reaches: [List<Vector>], camera: Camera, viewport: Viewport) -> List<Int> {
  curb = Vector(road_width, road_width) / 2.0
  town.plot_indexes().filter(index => {
    plot = town.plots[index]
    frame = Frame.at(to_paper(plot.center), scale: plot.radius / 100.0).within(camera.frame())
    ring = corners(ring_road(plot))
    box = corners(
      reaches[index].map(point => frame.locate(point))
        + [camera.pixel_of(ring[0] - curb), camera.pixel_of(ring[1] + curb)]
    )

    size = box[1] - box[0]
    not viewport.shows(BoundingBox { x: box[0].x, y: box[0].y, width: size.x, height: size.y })
  })
}

// The plots at which a waiting lie wouldn't show in full, would stand over a marvel's middle, or
// would have stepped over 12 pixels from its ring road.
fn bad_hideouts(town: Town, camera: Camera, viewport: Viewport) -> List<Int> {
  middles = town.plots[1..].map(plot => Area.around(camera.pixel_of(plot.center), Vector {}))
  town.plot_indexes().filter(index => {
    lie = liar_area(camera, town, index)
    not viewport.shows(box_of(lie))
      or middles.any(middle => lie.grown(-2).overlaps(middle))
      or not ring_road(town.plots[index])
        .any(corner => lie.grown(10).overlaps(Area.around(camera.pixel_of(corner), Vector {})))
  })
}

// A corrected enormity has a word written by it, which tells the test where the camera is.
fn open_whole_sheet(sheet: Int) -> BrowserTab {
  tab = open_town("/?sheet={sheet}")
  tab.resize(568, 320)
  tab.store(:tab, "sheet-{sheet}", "[4]")
  tab.reload()
  tab.press("m")
  tab
}

fn settle(tab: BrowserTab, width: Int, height: Int) -> Camera {
  tab.resize(width, height)
  wait(2500ms)
  camera_shown()
}

test "the goose with its own weather shows on a phone's whole sheet, and can be tapped" {
  set_time_limit(120s)
  (width, height) = each((740, 360), (568, 320), (320, 568))
  (town, tab) = (Town(3), open_whole_sheet(3))
  camera = settle(tab, width, height)
  expect hidden(town, reaches_in(town), camera, Viewport(tab)) == []

  middle = camera.pixel_of(town.plots[13].center)
  click_at(tab, middle.x, middle.y)
  wait(15s)
  expect place(tab) == "A goose with its own weather"
}

test "all 999 sheets fit what the panels and the lie's call leave of any window" {
  set_time_limit(600s)
  first = each(1, 2, 3)
  tab = open_whole_sheet(first)
  layouts = windows.map(((width, height)) => {
    tab.resize(width, height)
    var viewport = Viewport(tab)
    viewport.covers.push(tab.bounding_box(css(".call-space")))
    (panels_in(tab), viewport)
  })

  reaches = reaches_in(Town(first))
  for sheet in first..=last_sheet by 3 {
    town = Town(sheet)
    for (panels, viewport) in layouts {
      camera = Camera.over(town, panels)
      expect (sheet, hidden(town, reaches, camera, viewport)) == (sheet, [])
      expect (sheet, panels.screen, bad_hideouts(town, camera, viewport))
        == (sheet, panels.screen, [])
    }
  }
}

test "on all 999 finished sheets, the stamp doesn't hide the lie" {
  set_time_limit(600s)
  first = each(1, 2, 3)
  tab = open_corrected(first, 20)
  wait(6s)
  for (width, height) in windows {
    tab.resize(width, height)
    (panels, stamp) = (panels_in(tab), tab.bounding_box(css(".stamp")))
    for sheet in first..=last_sheet by 3 {
      town = Town(sheet)
      lie = box_of(liar_area(Camera.over(town, panels), town, 0))
      expect (sheet, width, height, stamp.overlaps(lie)) == (sheet, width, height, false)
    }
  }
}

// The marvels that the bicycle isn't sent to by a tap on the pixel at their middle.
fn missed(ride: Ride, camera: Camera) -> List<Int> {
  ride.town.plot_indexes().filter(index => {
    middle = camera.pixel_of(ride.town.plots[index].center)
    var trip = ride
    trip.go_to(camera.ground_at(Vector(middle.x.round(), middle.y.round())))
    :follow(route) = trip.aim else return true
    ride.town.nearest_plot(route.stop) != index
  })
}

test "the whole sheet shows every marvel in any window, and each can be tapped" {
  set_time_limit(600s)
  sheet = each(1, 2, 3)
  (ride, tab) = (Ride(sheet), open_whole_sheet(sheet))
  reaches = reaches_in(ride.town)
  for (width, height) in windows {
    camera = settle(tab, width, height)
    expect (width, height, hidden(ride.town, reaches, camera, Viewport(tab))) == (width, height, [])
    expect missed(ride, camera) == [] and tab.count(css("button")) == 9
  }
}

fn has_pencil_beside(tab: BrowserTab, pixel: Vector) -> Bool {
  colors = List.filled_by(17, i => tab.color_at(css("canvas"), pixel.x + F64(i - 8), pixel.y))
  colors.any(color => color.r > color.g)
}

test "on a phone's whole sheet, the bicycle is less than half as tall as in a large window" {
  set_time_limit(120s)
  tab = open_whole_sheet(3)
  for (width, height, is_phone) in [(320, 568, true), (844, 390, true), (1280, 800, false)] {
    wheels = settle(tab, width, height).pixel_of(Ride(3).position())
    expect has_pencil_beside(tab, wheels - Vector(0, 6))
    for above in [17.0, 30.0] {
      expect has_pencil_beside(tab, wheels - Vector(0, above)) == not is_phone
    }
  }
}

fn is_showing(tab: BrowserTab) -> Bool { tab.attribute("Whole sheet", "aria-pressed") == "true" }

test "zooming out leaves the whole sheet showing, and zooming in brings back the view from before" {
  set_time_limit(120s)
  tab = open_town()
  before = camera_shown()
  tab.press("m")
  tab.press("-")
  wait(2s)
  expect is_showing(tab)

  tab.press("+")
  wait(4s)
  after = camera_shown()
  expect not is_showing(tab) and after.zoom.is_near(before.zoom, 0.001)
  expect after.focus.distance_to(before.focus) < 0.1
}

test "F and T leave the whole sheet showing" {
  set_time_limit(120s)
  tab = open_town()
  tab.press("m")
  for (key, stop) in [("f", "A pond with a rowboat"), ("t", "A puddle")] {
    tab.press(key)
    wait(7s)
    expect place(tab) == stop and is_showing(tab)
  }
}
