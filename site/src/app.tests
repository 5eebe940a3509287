import test_tabs { BrowserTab, becomes_true, css, wait }
import ./helpers {
  all_but, click_at, click_on_sheet, figures, open_corrected, open_saved, open_town, place, remark,
  ride_by, tally, warning,
}
import ./rules/town { Street, Town }

with test_tabs

test "the rumor leads out to the sea, and smaller things lead back to the puddle" {
  set_time_limit(300s)
  tab = open_town()
  expect figures(tab) == ["60 cm", "60 cm", "1 : 1", "0 of 20"]
  expect tab.is_disabled("Smaller things")

  ride_by(tab, "Follow the rumor")
  expect figures(tab) == ["14.4 m", "60 cm", "24 : 1", "0 of 20"]
  ride_by(tab, "Follow the rumor")
  expect figures(tab) == ["900.0 m", "60 cm", "1,500 : 1", "0 of 20"]
  expect tab.has_text(css(".title-block"), "The ferry goes on the hour.")
  for _ in 0..2 { ride_by(tab, "Follow the rumor") }

  expect place(tab) == "An inland sea with a navy"
  for smaller in [
    "A great lake with a lighthouse",
    "A lake with a ferry",
    "A pond with a rowboat",
    "A puddle",
  ] {
    ride_by(tab, "Smaller things")
    expect place(tab) == smaller
  }

  expect tally(tab) == "0 of 20"
}

test "a goose that's told at nearly three times its size has a scale of 3 : 1" {
  set_time_limit(120s)
  tab = open_town("/?sheet=3")
  ride_by(tab, "Follow the rumor")
  expect figures(tab) == ["2.6 m", "91 cm", "3 : 1", "0 of 20"]
}

test "the bell leaves the truth alone, and corrects a pond just once" {
  set_time_limit(120s)
  tab = open_town()
  tab.click("Ring")
  expect remark(tab) == "Puddle. No change." and tab.count(css(".is-heard")) == 0

  ride_by(tab, "Follow the rumor")
  expect remark(tab) == "" and tab.count(css(".is-heard")) == 1
  tab.press("space")
  expect remark(tab) == "Corrected: A pond with a rowboat."
  expect tab.texts(css(".title-block .note")) == ["Puddle."]
  tab.press("space")
  expect remark(tab) == "Already corrected." and tally(tab) == "1 of 20"
}

test "holding Space rings once, however often the key repeats" {
  set_time_limit(120s)
  tab = open_town()
  ride_by(tab, "Follow the rumor")
  tab.key_down("space")
  for _ in 0..5 {
    wait(100ms)
    tab.key_repeat("space")
  }

  tab.key_up("space")
  expect remark(tab) == "Corrected: A pond with a rowboat."
}

test "there's no timer: after half an hour in view and a day out of it, the ride goes on" {
  set_time_limit(600s)
  tab = open_town()
  ride_by(tab, "Follow the rumor")
  tab.click("Ring")
  ride_by(tab, "Follow the rumor")

  // The lake is in earshot, and has to be left standing. A small window is quick to draw.
  tab.resize(200, 200)
  before = tab.screen()
  expect tally(tab) == "1 of 20" and tab.count(css(".is-heard")) == 1
  for _ in 0..31 {
    wait(1m)
    expect tab.screen() == before
  }

  tab.hide()
  wait(24h)
  tab.show()
  wait(1s)
  expect tab.screen() == before

  tab.resize(1280, 800)
  ride_by(tab, "Follow the rumor")
  tab.click("Ring")
  expect remark(tab) == "Corrected: A great lake with a lighthouse." and tally(tab) == "2 of 20"
}

test "Space presses a button that was reached by the keyboard, and doesn't ring" {
  set_time_limit(120s)
  tab = open_town()
  tab.press_in("Follow the rumor", "space")
  expect remark(tab) == ""
  wait(4s)
  expect place(tab) == "A pond with a rowboat"
}

test "Space rings again once the button that had the focus is disabled" {
  set_time_limit(120s)
  tab = open_town()
  ride_by(tab, "Follow the rumor")
  tab.press_in("Smaller things", "enter")
  wait(7s)
  expect tab.is_disabled("Smaller things")
  tab.press("space")
  expect remark(tab) == "Puddle. No change."
}

test "whichever button was focused, Space rings unless that button can still be pressed" {
  set_time_limit(300s)
  (button, is_left) = each(
    ("Smaller things", false),
    ("Follow the rumor", false),
    ("Hear another rumor", false),
    ("Whole sheet", true),
  )

  tab = open_corrected(1, 19)
  tab.resize(800, 500)
  if tab.is_visible(button) and tab.is_enabled(button) { tab.focus(button) }
  tab.press("f")
  wait(15s)
  tab.click("Ring")
  wait(5s)
  if tab.is_enabled(button) { tab.focus(button) }
  tab.press("m")
  for _ in 0..4 {
    tab.press("t")
    wait(7s)
  }

  tab.press("space")
  expect place(tab) == "A puddle" and tally(tab) == "20 of 20"
  expect remark(tab) == if is_left { "" } else { "Puddle. No change." }
}

test "a held key rides down the street, and letting go stops" {
  set_time_limit(120s)
  tab = open_town()
  key = each("down", "s")
  tab.key_down(key)
  wait(1500ms)
  tab.key_up(key)
  wait(5s)
  expect place(tab) == "A pond with something in it"

  tab.key_down("up")
  wait(3s)
  expect place(tab) != "A pond with something in it"
}

test "clicking a pond rides to it" {
  set_time_limit(120s)
  tab = open_town()
  click_at(tab, 1100, 300)
  wait(4s)
  expect place(tab) == "A pond with a duck"
}

test "a right click doesn't send the bicycle anywhere" {
  set_time_limit(120s)
  tab = open_town()
  tab.point_at(css("canvas"), 1100, 300)
  tab.right_click(css("canvas"))
  wait(4s)
  expect place(tab) == "A puddle"
}

test "a pinch, or a touch that's interrupted, doesn't send the bicycle anywhere" {
  set_time_limit(120s)
  tab = open_town()
  tab.finger_down(css("canvas"), 1100, 300)
  tab.cancel_touch()
  tab.finger_down(css("canvas"), 1100, 300)
  tab.finger_down(css("canvas"), 1000, 300, finger: 2)
  tab.finger_move(css("canvas"), 1050, 300, finger: 2)
  tab.finger_up(finger: 2)
  tab.finger_move(css("canvas"), 1120, 300)
  tab.finger_up()
  wait(4s)
  expect place(tab) == "A puddle"
}

fn expect_panels_apart(tab: BrowserTab, width: Int, height: Int) {
  tab.resize(width, height)
  boxes = tab.bounding_boxes(
    css("main > header, .tools, .handlebars, .handlebars .note:not(:empty), .title-block, .stamp")
  )
  for i, box in boxes {
    expect box.x >= 0.0 and box.x + box.width <= F64(width)
    expect box.y >= 0.0 and box.y + box.height <= F64(height)
    expect (width, height, boxes[..i].filter(other => other.overlaps(box))) == (width, height, [])
  }

  expect not tab.overflows_horizontally(css(".title-block"))
  for button in ["Smaller things", "Follow the rumor", "Chase the lie"] {
    expect not tab.overflows_horizontally(button)
  }
}

test "the panels keep clear of each other on a phone, either way up" {
  set_time_limit(120s)
  (width, height) = each((360, 740), (740, 360), (640, 360))
  expect_panels_apart(open_town("/?sheet=3"), width, height)
}

test "up to 560 across, the tools are in a column and the bell is above the title block" {
  set_time_limit(120s)
  tab = open_town()
  for (width, is_upright) in [(560, true), (561, false)] {
    tab.resize(width, 800)
    tools = tab.bounding_boxes(css(".tools button"))
    (bell, block) = (tab.bounding_box("Ring"), tab.bounding_box(css(".title-block")))
    expect tools.size == 5
    expect tools.all(tool => tool.x == tools[0].x) == is_upright
    expect tools.all(tool => tool.y == tools[0].y) == not is_upright
    expect (bell.y + bell.height <= block.y) == is_upright
    expect (bell.x + bell.width <= block.x) == not is_upright
  }
}

test "up to 1160 across, the tools show only their icons" {
  set_time_limit(120s)
  tab = open_town()
  for width in [1160, 1161] {
    tab.resize(width, 800)
    for words in ["Whole sheet", "Revisions", "Other rumors"] {
      expect tab.is_visible(css(".tools span", text: words)) == (width == 1161)
    }
  }
}

fn expect_panels_apart_in_any_window(tab: BrowserTab) {
  for short in [320, 360, 414, 480, 481, 560, 561] {
    for long in [568, 640, 660, 661, 740, 860, 861, 1161] {
      expect_panels_apart(tab, long, short)
      expect_panels_apart(tab, short, long)
    }
  }
}

test "the panels and the stamp keep clear of each other in any window from 320 by 568 up" {
  set_time_limit(300s)
  tab = open_corrected(3, each(20, 0))
  wait(6s)
  expect_panels_apart_in_any_window(tab)
}

test "the stamp keeps clear of the lie as it owns up, in any window" {
  set_time_limit(300s)
  tab = open_corrected(3, 20)
  wait(500ms)
  tab.press("m")
  wait(1500ms)
  expect remark(tab).starts_with("The lie:") and tab.is_visible("As built")
  expect_panels_apart_in_any_window(tab)
}

test "a warning fits in any window, after the two longest titles that one ring corrects" {
  set_time_limit(300s)
  town = Town(96)
  (start, end) = town.ends_of(Street { from: 11, to: 12 })

  // They're the last two standing, which has the longest news of the lie.
  tab = open_saved(96, all_but([11, 12]))
  click_on_sheet(tab, town, start.toward(end, 0.5))
  wait(12s)
  tab.set_storage_full(true)
  tab.click("Ring")
  expect_panels_apart_in_any_window(tab)
  expect remark(tab)
    == "Corrected: A goose that breaks windows. A goose that drives the windmills."
      + " The lie has nowhere left to go."
      + warning
}

test "a warning fits on a phone while the introduction is still showing" {
  set_time_limit(120s)
  tab = open_saved(3, each(List<Int>(), all_but([14])))
  tab.set_frame_rate(30)
  tab.set_storage_full(true)
  tab.key_down("down")
  expect becomes_true(5s, () => tab.count(css(".is-heard")) == 1)
  tab.click("Ring")
  expect remark(tab).ends_with(warning) and tab.count(css("header p")) > 0
  for long in [568, 660, 661, 740] {
    expect_panels_apart(tab, long, 320)
    expect_panels_apart(tab, 320, long)
  }
}

test "nothing goes wrong for someone who presses things at random" {
  set_time_limit(180s)
  open_town().run_random_steps(40)
}
