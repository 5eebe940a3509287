// These press the whole sheet, whose view closes in under the pointer.
import test_tabs { BrowserTab, becomes_true, css, wait }
import ./helpers { open_town, place }
import ./rules/vector { Vector }

with test_tabs

type Hand { tab: BrowserTab, is_finger: Bool }

fn Hand.down(self, pixel: Vector) {
  if @is_finger {
    @tab.finger_down(css("canvas"), pixel.x, pixel.y)
  } else {
    @tab.point_at(css("canvas"), pixel.x, pixel.y)
    @tab.pointer_down()
  }
}

fn Hand.move(self, pixel: Vector) {
  if @is_finger {
    @tab.finger_move(css("canvas"), pixel.x, pixel.y)
  } else {
    @tab.point_at(css("canvas"), pixel.x, pixel.y)
  }
}

fn Hand.up(self) {
  if @is_finger { @tab.finger_up() } else { @tab.pointer_up() }
}

fn Hand.click(self, pixel: Vector) {
  @down(pixel)
  @up()
}

// Makes a gesture on the whole of sheet 1, and returns the address once the bicycle has stopped.
fn stop_after(tab: BrowserTab, gesture: fn()) -> Text {
  tab.visit("/?sheet=1")
  tab.press("m")
  wait(3s)
  tab.set_frame_rate(20)
  gesture()
  tab.set_frame_rate(4)
  expect becomes_true(30s, () => tab.address() != "/?sheet=1")
  tab.address()
}

test "a double-click on the whole sheet, or a click that slips, stops where one click does" {
  set_time_limit(300s)
  (width, pixel, is_finger, marvel) = each(
    (1280, Vector(1040, 480), false, "Atlantis"),
    (390, Vector(130, 280), true, "The South Seas"),
  )
  tab = open_town()
  tab.resize(width, 800)
  hand = Hand { tab, is_finger }
  once = stop_after(tab, () => hand.click(pixel))
  expect place(tab) == marvel

  for gap in [200ms, 400ms] {
    twice = stop_after(tab, () => {
      hand.click(pixel)
      wait(gap)
      hand.click(pixel)
    })

    expect twice == once
  }

  slipped = stop_after(tab, () => {
    hand.down(pixel)
    hand.move(pixel + Vector(14, 0))
    wait(200ms)
    hand.up()
  })

  expect slipped == once
}
