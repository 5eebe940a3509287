// These press the whole sheet, whose view closes in under the pointer.
import math { tau }
import random { Rng }
import test_tabs { BrowserTab, css, wait }
import ./helpers { open_town, panels_in, place, until_at_rest }
import ./paint/camera { Camera }
import ./rules/ride { Ride }
import ./rules/spot { Spot }
import ./rules/vector { Vector }

with test_tabs

// It presses whatever is on top, since a panel can grow under it as the whole sheet closes.
type Hand { tab: BrowserTab, is_finger: Bool }

fn Hand.down(self, pixel: Vector) {
  if @is_finger {
    @tab.finger_down(css("main"), pixel.x, pixel.y)
  } else {
    @tab.point_at(css("main"), pixel.x, pixel.y)
    @tab.pointer_down()
  }
}

fn Hand.move(self, pixel: Vector) {
  if @is_finger {
    @tab.finger_move(css("main"), pixel.x, pixel.y)
  } else {
    @tab.point_at(css("main"), pixel.x, pixel.y)
  }
}

fn Hand.up(self) {
  if @is_finger { @tab.finger_up() } else { @tab.pointer_up() }
}

fn Hand.click(self, pixel: Vector) {
  @down(pixel)
  @up()
}

fn show_whole_sheet(tab: BrowserTab, sheet: Int) {
  tab.visit("/?sheet={sheet}")
  tab.press("m")
  wait(3s)
}

// The view has to move during the gesture, so that has more frames than the ride after it.
fn stop_after(tab: BrowserTab, gesture: fn()) -> Spot {
  until_at_rest(tab, () => {
    tab.set_frame_rate(20)
    gesture()
    tab.set_frame_rate(4)
  })
}

test "a double-click on the whole sheet, or a click that slips, stops where one click does" {
  set_time_limit(300s)
  (width, pixel, is_finger, marvel) = each(
    (1280, Vector(1040, 480), false, "Atlantis"),
    (390, Vector(130, 280), true, "The South Seas"),
  )
  tab = open_town()
  tab.resize(width, 800)
  hand = Hand { tab, is_finger }
  show_whole_sheet(tab, 1)
  once = stop_after(tab, () => hand.click(pixel))
  expect place(tab) == marvel

  for gap in [200ms, 400ms] {
    show_whole_sheet(tab, 1)
    twice = stop_after(tab, () => {
      hand.click(pixel)
      wait(gap)
      hand.click(pixel)
    })

    expect twice == once
  }

  show_whole_sheet(tab, 1)
  slipped = stop_after(tab, () => {
    hand.down(pixel)
    hand.move(pixel + Vector(14, 0))
    wait(200ms)
    hand.up()
  })

  expect slipped == once
}

// The pixel that's up to `reach` from another, in any direction.
fn near(pixel: Vector, reach: F64, edit rng: Rng) -> Vector {
  pixel + Vector.polar(reach * rng.float(), tau * rng.float())
}

fn Hand.fumble(self, pixel: Vector, edit rng: Rng) {
  @down(pixel)
  for _ in 0..rng.below(4) {
    @move(near(pixel, 19.9, edit rng))
    wait(50ms)
  }

  @up()
}

test "however a click or a double-click is fumbled, it leads to the ground that was pressed" {
  set_time_limit(300s)
  (sheet, width, height, is_finger) =
    each((1, 1280, 800, false), (2, 390, 800, true), (3, 568, 320, true))
  var rng = random.new(sheet)
  tab = open_town()
  tab.resize(width, height)
  hand = Hand { tab, is_finger }
  for _ in 0..5 {
    var ride = Ride(sheet)
    show_whole_sheet(tab, sheet)
    camera = Camera.over(ride.town, panels_in(tab))
    pixel = camera.pixel_of(ride.town.plots[rng.between(1, 20)].ring_corner(rng.below(36)))
    stop = stop_after(tab, () => {
      hand.fumble(pixel, edit rng)
      wait(Duration.from_ms(rng.below(490)))
      if rng.chance(0.7) { hand.fumble(near(pixel, 19.9, edit rng), edit rng) }
    })

    expect camera.pixel_of(stop.position()).distance_to(pixel) < 1.5
  }
}

test "a longer drag, a later click or one that's farther off leads to what's under it now" {
  set_time_limit(300s)
  (atlantis, tab) = (Vector(1040, 480), open_town())
  hand = Hand { tab, is_finger: each(false, true) }
  show_whole_sheet(tab, 1)
  once = stop_after(tab, () => hand.click(atlantis))
  for (gap, offset, drag) in [(550ms, 0.0, 0.0), (200ms, 21.0, 0.0), (200ms, 0.0, 20.0)] {
    show_whole_sheet(tab, 1)
    stop = stop_after(tab, () => {
      hand.click(atlantis)
      wait(gap)
      hand.down(atlantis - Vector(offset, 0))
      hand.move(atlantis - Vector(offset + drag, 0))
      hand.up()
    })

    expect stop.position().distance_to(once.position()) > 200.0
  }

  // A drag leads before it's let go, and stays a drag if it comes back.
  show_whole_sheet(tab, 1)
  stop = stop_after(tab, () => {
    hand.down(atlantis)
    hand.move(atlantis - Vector(20, 0))
    expect tab.attribute("Whole sheet", "aria-pressed") == "false"
    wait(200ms)
    hand.move(atlantis)
    hand.up()
  })

  expect stop.position().distance_to(once.position()) > 200.0
}

test "a pinch on the whole sheet, or a touch that's interrupted, leads nowhere" {
  set_time_limit(120s)
  tab = open_town()
  show_whole_sheet(tab, 1)
  tab.finger_down(css("canvas"), 1040, 480)
  tab.cancel_touch()
  tab.finger_down(css("canvas"), 1040, 480)
  tab.finger_down(css("canvas"), 940, 480, finger: 2)
  tab.finger_up(finger: 2)
  tab.finger_up()
  wait(4s)
  expect place(tab) == "A puddle" and tab.attribute("Whole sheet", "aria-pressed") == "true"
}
