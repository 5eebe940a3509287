// These read the labels and figures that the page writes on its canvas.
import test_tabs { BoundingBox, BrowserTab, css, wait }
import ../art/frame { to_paper }
import ../art/marvel { Marvel }
import ../helpers { Unwritten, Viewport, box_of, camera_shown, captions_of, open_town, ride_by }
import ../rules/riding { ride_beside }
import ../rules/town { Town }
import ./camera { Camera }
import ./lettering { Inscription, Words }

with test_tabs

fn next_frame() -> List<Inscription> {
  earlier = Words.ink.calls.size
  wait(250ms)
  Words.ink.calls[earlier..].map(call => call.args.inscription)
}

fn box_round(words: Inscription) -> BoundingBox {
  (middle, width, height) = (words.middle, words.width, words.lettering.size)
  BoundingBox { x: middle.x - width / 2.0, y: middle.y - height / 2.0, width, height }
}

// Those of the texts that are written whole and uncovered, or aren't written if they're optional.
fn legible(tab: BrowserTab, texts: [Text], are_optional: Bool = false) -> List<Text> {
  (frame, viewport) = (next_frame().filter(words => words.angle == 0.0), Viewport(tab))
  texts.filter(text => {
    words = frame.first_where(words => words.text == text) else return are_optional
    viewport.shows(box_round(words))
      and frame.all(other => other == words or not box_round(other).overlaps(box_round(words)))
  })
}

fn expect_whole(tab: BrowserTab, texts: [Text]) { expect legible(tab, texts) == texts }

fn expect_whole_or_absent(tab: BrowserTab, texts: [Text]) {
  expect legible(tab, texts, are_optional: true) == texts
}

test "a phone shows the rowboat's words, and the lighthouse's beside it" with Words = Unwritten {} {
  set_time_limit(300s)
  tab = open_town()
  tab.resize(390, 800)
  ride_by(tab, "Follow the rumor")
  expect_whole(tab, ["ROWBOAT, SEATS 1", "14.4 m"])
  expect_whole_or_absent(tab, ["FERRY, 400 PASSENGERS"])

  for _ in 0..2 { ride_by(tab, "Follow the rumor") }

  expect_whole(tab, ["LIGHTHOUSE, SECOND CLASS", "24.2 km"])

  // The lighthouse stands at (-52, 20), and is 27 across and 60 high.
  lake = captions_of(Town(1))[3].frame(camera_shown())
  tower = Area { low: Vector(-66, 20), high: Vector(-38, 80) }.within(lake)
  expect not next_frame()
    .any(words => words.angle == 0.0 and box_round(words).overlaps(box_of(tower)))
}

test "a phone shows the yeti's words, standing or corrected" with Words = Unwritten {} {
  set_time_limit(600s)
  tab = open_town("/?sheet=2")
  tab.resize(320, 568)
  for _ in 0..4 { ride_by(tab, "Follow the rumor") }

  for note in [List<Text>(), ["Molehill.", "The baker's boot."]] {
    if not note.is_empty() { tab.click("Ring") }
    for (width, height) in [(390, 800), (320, 568), (740, 360)] {
      tab.resize(width, height)
      wait(3s)
      expect_whole(tab, note + ["YETI, ADULT", "27.0 km"])
    }
  }
}

test "a phone that has zoomed out shows the words where F and L stop" with Words = Unwritten {} {
  set_time_limit(300s)
  tab = open_town()
  tab.resize(390, 800)
  tab.press("-")
  ride_by(tab, "Follow the rumor")
  expect_whole(tab, ["ROWBOAT, SEATS 1", "14.4 m"])

  for _ in 0..5 { tab.press("-") }

  ride_by(tab, "Chase the lie")
  wait(10s)
  expect_whole(tab, ["LOST CITY, FOUND", "438.7 km"])
}

test "the sound's figure doesn't read as the kraken's" with Words = Unwritten {} {
  set_time_limit(120s)
  tab = open_town("/?sheet=1&at=154_-2136_316")
  tab.resize(568, 320)
  wait(3s)
  expect_whole(tab, ["KRAKEN, UPPER PART", "414.1 km"])

  frame = next_frame()
  label = frame.first_where(words => words.text == "KRAKEN, UPPER PART") else panic("it's whole")
  BoundingBox { x, y, width, height } = box_round(label)
  around = BoundingBox { x: x - 20.0, y: y - 20.0, width: width + 40.0, height: height + 40.0 }
  expect not frame.any(words => words.text == "25.4 km" and box_round(words).overlaps(around))
}

test "no scrap of a label hangs at the edge of the first screen" with Words = Unwritten {} {
  set_time_limit(120s)
  expect_whole_or_absent(open_town(), ["ROWBOAT, SEATS 1"])
}

test "the detail of the basket needs a window of 900 by 560" with Words = Unwritten {} {
  set_time_limit(120s)
  tab = open_town()
  for (width, height, is_drawn) in [(900, 560, true), (899, 560, false), (900, 559, false)] {
    tab.resize(width, height)
    expect next_frame().any(words => words.text == "DETAIL A: THE TRUTH") == is_drawn
  }
}

test "an erased figure is faint, and no house shows through it" {
  set_time_limit(300s)
  tab = open_town()
  for _ in 0..4 { ride_by(tab, "Follow the rumor") }

  // The figure is just below the middle of its dimension line.
  ride = ride_beside(1, 4)
  (sea, dimension) = (ride.town.plots[4], Marvel(ride.town, 4).dimension)
  line = dimension.from.toward(dimension.to, 0.5) + dimension.offset
  middle = Camera.following(ride, Vector(1280, 800), 1)
      .frame()
      .locate(to_paper(sea.center) + line * (sea.radius / 100.0))
    + Vector(0, 14)
  pixels = List.filled_by(240, i => middle + Vector(F64(i % 60 - 30), F64(i / 60 * 4 - 7)))

  standing = pixels.map(pixel => tab.color_at(css("canvas"), pixel.x, pixel.y).r)
  tab.click("Ring")
  wait(4s)
  erased = pixels.map(pixel => tab.color_at(css("canvas"), pixel.x, pixel.y).r)

  // The paper's red is 18 and the chalk's is 242. What was bare paper between the digits still is.
  expect standing.any(red => red > 200) and erased.any(red => red > 80)
  expect erased.all(red => red < 120)
  for i, red in standing {
    if red == 18 { expect erased[i] < 24 }
  }
}
