import json
import test_tabs { BoundingBox, BrowserTab, becomes_true, css, open_tab, wait }
import ./art/area { Area }
import ./art/marvel { Marvel }
import ./paint/camera { Camera }
import ./paint/captions { Caption }
import ./paint/inset { inset_area }
import ./paint/lettering { Inscription, Words }
import ./paint/panels { Panels }
import ./paint/pen { Pen }
import ./paint/views { view_of }
import ./rules/ride { Ride }
import ./rules/riding { arrive_at_lie }
import ./rules/spot { Spot }
import ./rules/town { Town }
import ./rules/vector { Vector }

pub const warning = " Not saved: a reload will lose this."

// The smallest window of each of the style sheet's layouts, and some common ones.
pub const windows = [
  (320, 568), (390, 800), (561, 568), (568, 320), (661, 320), (740, 360), (568, 481), (861, 481),
  (900, 560), (1280, 800),
]

// The tests read this fake's calls.
pub data Unwritten {}

pub Unwritten is Words {
  fn ink(self, _pen: Pen, _inscription: Inscription) {}
}

// The camera of the next frame, which has to have some words in it.
pub fn camera_shown() -> Camera {
  earlier = Words.ink.calls.size
  wait(250ms)
  Words.ink.calls[earlier].args.pen.camera
}

// Few frames keep a long ride quick to test.
pub fn open_town(address: Str = "/") -> BrowserTab {
  tab = open_tab(address)
  tab.set_frame_rate(4)
  wait(750ms)
  tab
}

pub fn place(tab: BrowserTab) -> Text { tab.texts(css(".title-block h2")).join("") }
pub fn figures(tab: BrowserTab) -> List<Text> { tab.texts(css(".title-block dd")) }
pub fn tally(tab: BrowserTab) -> Text { figures(tab)[3] }
pub fn remark(tab: BrowserTab) -> Text { tab.texts(css(".handlebars p")).join("") }
pub fn is_lie_calling(tab: BrowserTab) -> Bool { remark(tab).starts_with("The lie: ") }
pub fn spot_of(tab: BrowserTab) -> Spot? { Spot.parse(try tab.address().cut_text("&at=").1) }

// What Revisions says about the lie.
pub fn record(tab: BrowserTab) -> Text {
  tab.press("r")
  text = tab.texts(css(".record")).join("")
  tab.press("escape")
  text
}

pub fn ride_by(tab: BrowserTab, button: Str) {
  tab.click(button)
  wait(7s)
}

// Steers, and returns the spot that the address has once the bicycle has come to rest.
pub fn until_at_rest(tab: BrowserTab, steer: fn()) -> Spot {
  before = tab.address()
  steer()
  expect becomes_true(30s, () => tab.address() != before)
  spot_of(tab) else panic("a rest has a spot")
}

pub fn calls_within(tab: BrowserTab, time: Duration) -> Bool {
  becomes_true(time, () => is_lie_calling(tab))
}

pub fn chase(tab: BrowserTab) {
  tab.press("l")
  expect calls_within(tab, 30s)
}

pub fn choose_sheet(tab: BrowserTab, sheet: Int) {
  tab.press("n")
  tab.type("Sheet number", "{sheet}")
  tab.press("enter")
}

pub fn click_at(tab: BrowserTab, x: F64, y: F64) {
  tab.point_at(css("canvas"), x, y)
  tab.pointer_down()
  tab.pointer_up()
}

// Opens a sheet on which the story's first few marvels have been corrected.
pub fn open_corrected(sheet: Int, count: Size) -> BrowserTab {
  open_saved(sheet, List.filled_by(count, i => i + 1))
}

// Every marvel in F's order, apart from those that are left standing.
pub fn all_but(standing: [Int]) -> List<Int> {
  List.filled_by(20, i => i + 1).filter(plot => not standing.has(plot))
}

pub fn open_saved(sheet: Int, corrected: List<Int>) -> BrowserTab {
  tab = open_town("/?sheet={sheet}")
  tab.store(:tab, "sheet-{sheet}", json.encode(corrected))
  tab.reload()
  tab
}

// The inside of the sheet's border, and whatever lies over the drawing.
pub data Viewport { inside: BoundingBox, covers: List<BoundingBox> }

pub fn Viewport.new(tab: BrowserTab) -> Viewport {
  BoundingBox { width, height, .. } = tab.bounding_box(css("canvas"))

  // The heading is in the border's corner, and the border's line is 2 pixels thick.
  edge = tab.bounding_box(css("main > header")).x + 2.0
  inside = BoundingBox { x: edge, y: edge, width: width - 2.0 * edge, height: height - 2.0 * edge }
  var covers = tab.bounding_boxes(
    css(".panel, .tools button, .handlebars button, .handlebars .note:not(:empty)")
  )

  // A large window has the detail of the basket on its canvas.
  if width >= 900.0 and height >= 560.0 {
    covers.push(BoundingBox { x: 28.0, y: height - 330.0, width: 136.0, height: 138.0 })
  }

  Viewport { inside, covers }
}

pub fn Viewport.shows(self, box: BoundingBox) -> Bool {
  @inside.x <= box.x
    and box.x + box.width <= @inside.x + @inside.width
    and @inside.y <= box.y
    and box.y + box.height <= @inside.y + @inside.height
    and not @covers.any(cover => cover.overlaps(box))
}

fn area_of(box: BoundingBox) -> Area {
  Area { low: Vector(box.x, box.y), high: Vector(box.x + box.width, box.y + box.height) }
}

fn area_if_shown(tab: BrowserTab, target: Str) -> Area? {
  if tab.is_visible(target) { area_of(tab.bounding_box(target)) } else { none }
}

pub fn box_of(area: Area) -> BoundingBox {
  size = area.high - area.low
  BoundingBox { x: area.low.x, y: area.low.y, width: size.x, height: size.y }
}

// What lies over the page's drawing, for a test that has to work out the page's camera.
pub fn panels_in(tab: BrowserTab) -> Panels {
  screen = area_of(tab.bounding_box(css("canvas"))).high
  heading = area_of(tab.bounding_box(css("main > header")))
  footers = tab.bounding_boxes(css(".handlebars, .title-block")).map(area_of)
  Panels {
    screen,
    border: area_of(tab.bounding_box(css(".border"))),
    footers,
    header: Area { ..heading, high: Vector(screen.x, heading.high.y) },
    tools: area_of(tab.bounding_box(css(".tools"))),
    inset: inset_area(screen, footers[0]),
    remark: area_if_shown(tab, css(".handlebars .note:not(:empty)")),
    is_calling: is_lie_calling(tab),
    call_space: area_of(tab.bounding_box(css(".call-space"))),
    stamp: area_if_shown(tab, css(".stamp")),
  }
}

// A test can't measure words, so these letters are wider than in any of the faces that the page
// asks for.
pub fn captions_of(town: Town) -> List<Caption> {
  town.plot_indexes().map(plot => caption_of(town, plot, none))
}

pub fn caption_of(town: Town, plot: Int, lender: Int?) -> Caption {
  marvel = Marvel(town, plot, lender: lender)
  Caption {
    plot: town.plots[plot],
    dimension: marvel.dimension,
    highlight: marvel.highlight,
    newest: marvel.newest,
    borrowed: marvel.borrowed,
    label_width: 9.5 * F64(marvel.label.size),
    figure_width: 11.0 * F64(marvel.figure.size),
    note_reach: 108.0,
  }
}

// The view that the page should have, if its ride is like this one.
pub fn view_in(tab: BrowserTab, ride: Ride) -> Camera {
  var captions = captions_of(ride.town)
  for escape in ride.lie.escapes {
    captions[escape.to] = caption_of(ride.town, escape.to, escape.from)
  }

  view_of(ride, captions, panels_in(tab), 1)
}

// Chases the lie on the page and in the test's copy of its ride, and lets the view settle.
pub fn view_of_lie(tab: BrowserTab, edit ride: Ride, settling: Duration = 5s) -> Camera {
  chase(tab)
  wait(settling)
  _ = arrive_at_lie(edit ride)
  view_in(tab, ride)
}

// Shows the whole sheet, and clicks a point on its ground.
pub fn click_on_sheet(tab: BrowserTab, town: Town, ground: Vector) {
  tab.click("Whole sheet")
  wait(3s)
  pixel = Camera.over(town, panels_in(tab)).pixel_of(ground)
  click_at(tab, pixel.x, pixel.y)
}
