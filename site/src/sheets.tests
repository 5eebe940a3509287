import test_tabs { css, role, wait }
import ./helpers { Unwritten, camera_shown, figures, open_town, place, ride_by, tally }
import ./paint/lettering { Words }

with test_tabs

test "another rumor starts afresh, and Back returns to the pond" {
  set_time_limit(120s)
  tab = open_town()
  ride_by(tab, "Follow the rumor")
  tab.click("Ring")
  tab.click("Other rumors")
  tab.click("It was a slightly large goose")
  wait(1s)
  expect tab.address() == "/?sheet=3"
  expect tab.texts(css("h1")) == ["It was a slightly large goose"]
  expect figures(tab) == ["91 cm", "91 cm", "1 : 1", "0 of 20"]

  tab.back()
  expect place(tab) == "A pond with a rowboat"
}

test "closing the dialog keeps the corrections, and opening the same sheet clears them" {
  set_time_limit(120s)
  tab = open_town()
  ride_by(tab, "Follow the rumor")
  tab.click("Other rumors")
  tab.type("Sheet number", "5")
  tab.press("escape")
  tab.press("space")
  expect tally(tab) == "1 of 20"

  tab.click("Other rumors")
  expect tab.value("Sheet number") == "1"
  tab.click("Open that sheet")
  expect place(tab) == "A puddle" and tally(tab) == "0 of 20"
}

test "only a sheet that exists can be opened" {
  set_time_limit(120s)
  tab = open_town()
  tab.click("Other rumors")
  for mistake in ["", "0", "1000", "goose"] {
    tab.type("Sheet number", mistake)
    expect tab.is_disabled("Open that sheet")
  }

  tab.type("Sheet number", "998")
  tab.press("enter")
  expect place(tab) == "A molehill" and tab.address() == "/?sheet=998"
}

test "an address names its sheet, and a broken one gives the first" {
  set_time_limit(120s)
  (query, truth) = each(("2", "A molehill"), ("1000", "A puddle"), ("goose", "A puddle"))
  expect place(open_town("/?sheet={query}")) == truth
}

test "a key that's held as a dialog opens doesn't go on pedaling" {
  set_time_limit(120s)
  tab = open_town()
  tab.key_down("down")
  tab.click("Other rumors")
  wait(3s)
  expect place(tab) == "A puddle"
}

test "a rumor's button opens the next sheet that has it, and starts again after the last" {
  set_time_limit(120s)
  tab = open_town()
  for (sheet, button, next) in [
    (999, "It was a puddle", 1),
    (999, "It was a slightly large goose", 3),
    (998, "It was a molehill", 2),
    (997, "It was a slightly large goose", 999),
  ] {
    tab.visit("/?sheet={sheet}")
    tab.click("Other rumors")
    tab.click(role(:button, button))
    expect tab.address() == "/?sheet={next}"
  }
}

test "opening a sheet keeps the zoom, and the bell stays muted" with Words = Unwritten {} {
  set_time_limit(120s)
  tab = open_town()
  usual = camera_shown().zoom
  for _ in 0..2 { tab.press("-") }

  tab.click("Mute")
  wait(4s)
  expect camera_shown().zoom.is_near(0.64 * usual, 0.001)
  tab.click("Other rumors")
  tab.click("Open that sheet")
  expect camera_shown().zoom.is_near(0.64 * usual, 0.001)
  expect tab.attribute("Mute", "aria-pressed") == "true"
}
