// These read the pixels of marvels on the page, with what they've borrowed and how they move.
import test_tabs { BrowserTab, css, wait }
import ../art/area { Area }
import ../helpers {
  all_but, caption_of, captions_of, click_on_sheet, open_saved, ride_by, view_in, view_of_lie,
}
import ../rules/ride { Ride }
import ../rules/riding { ride_beside }
import ./camera { Camera }

with test_tabs

// How much red there is across the middle of where a marvel would have a loan. The paper's red is
// 18, and the chalk's is 242.
fn reds_of_loan(tab: BrowserTab, town: Town, camera: Camera, host: Int, lender: Int) -> List<Int> {
  caption = caption_of(town, host, lender)
  Area { low, high } = (caption.borrowed else panic("it has a loan")).within(caption.frame(camera))
  List.filled_by(80, i => {
    at = low.toward(high, 0.25 + 0.5 * F64(i) / 80.0)
    tab.color_at(css("canvas"), at.x, at.y).r
  })
}

fn chalk_in(reds: [Int]) -> Int { reds.count(red => red > 180) }

test "the duck pond borrows the lost city, which folds with it and leaves a faint outline" {
  set_time_limit(300s)
  corrected = all_but([13, 14])
  tab = open_saved(1, corrected)
  var ride = Ride.resumed(1, corrected)
  _ = view_of_lie(tab, edit ride)
  tab.press("space")
  _ = ride.ring_bell()
  camera = view_of_lie(tab, edit ride)
  standing = reds_of_loan(tab, ride.town, camera, 14, 13)
  expect chalk_in(standing) > 15

  tab.press("space")
  _ = ride.ring_bell()
  ride.advance(5)
  wait(5s)
  tab.press("m")
  wait(4s)
  erased = reds_of_loan(tab, ride.town, view_in(tab, ride), 14, 13)

  // The true puddle is drawn in chalk, over part of it.
  expect erased.count(red => 55 < red < 150) > 15 and 3 * chalk_in(erased) < chalk_in(standing)
}

test "a loan is drawn again after a reload, and is gone once its sheet is chosen afresh" {
  set_time_limit(300s)
  corrected = all_but([13, 14]) + [13]
  tab = open_saved(1, corrected)
  var ride = Ride.resumed(1, corrected)
  camera = view_of_lie(tab, edit ride)
  expect chalk_in(reds_of_loan(tab, ride.town, camera, 14, 13)) > 15

  tab.press("n")
  tab.click("Open that sheet")
  wait(1s)
  click_on_sheet(tab, ride.town, ride.position())
  wait(10s)
  afresh = Camera.following(ride, camera.screen, 1)
  expect chalk_in(reds_of_loan(tab, ride.town, afresh, 14, 13)) == 0
}

// The red along a line across a marvel, which is given in the marvel's own coordinates.
fn reds_across(tab: BrowserTab, ride: Ride, from: Vector, to: Vector) -> List<Int> {
  frame = captions_of(ride.town)[ride.here()].frame(view_in(tab, ride))
  List.filled_by(60, i => {
    at = frame.locate(from.toward(to, F64(i) / 60.0))
    tab.color_at(css("canvas"), at.x, at.y).r
  })
}

fn is_alike(one: [Int], other: [Int]) -> Bool {
  List.filled_by(one.size, i => (one[i] - other[i]).abs()).all(difference => difference <= 4)
}

test "the ferry and the lighthouse's beam hold still, only if the device asks for that" {
  set_time_limit(300s)
  is_still = each(true, false)
  tab = open_saved(1, [])
  tab.resize(390, 800)
  tab.set_reduced_motion(is_still)
  for _ in 0..3 { ride_by(tab, "Follow the rumor") }

  ride = ride_beside(1, 3)
  wait(3s)
  for (from, to) in [(Vector(0, -10), Vector(60, -10)), (Vector(-100, 60), Vector(0, 60))] {
    before = reds_across(tab, ride, from, to)
    wait(1500ms)
    expect is_alike(reds_across(tab, ride, from, to), before) == is_still
  }
}

test "with reduced motion, Atlantis fades where it stands" {
  set_time_limit(300s)
  is_still = each(true, false)
  tab = open_saved(1, [])
  tab.set_reduced_motion(is_still)
  var ride = Ride(1)
  _ = view_of_lie(tab, edit ride)

  // This crosses the palace's white columns, which fall away from it as soon as they fold.
  (from, to) = (Vector(-10, 25), Vector(28, 20))
  standing = reds_across(tab, ride, from, to)
  columns = List.filled_by(60, i => i).filter(i => standing[i] > 230)
  tab.press("space")
  wait(1s)
  fading = reds_across(tab, ride, from, to)
  expect columns.size > 10 and columns.all(i => 120 < fading[i] < 230) == is_still
}
