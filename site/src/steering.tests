import test_tabs { BrowserTab, becomes_true, wait }
import ./helpers { click_at, open_town, place, spot_of }

test heading_of {
  "ArrowUp"    => Vector(0, 1)
  "ArrowDown"  => Vector(0, -1)
  "ArrowLeft"  => Vector(-1, 0)
  "ArrowRight" => Vector(1, 0)
  "KeyW"       => Vector(0, 1)
  "KeyS"       => Vector(0, -1)
  "KeyA"       => Vector(-1, 0)
  "KeyD"       => Vector(1, 0)
  "KeyF"       => none
}

test "two held keys steer between them" with test_tabs {
  set_time_limit(120s)
  (side, pond) = each(("left", "A pond with a rowboat"), ("right", "A pond with a duck"))
  tab = open_town()
  tab.key_down(side)
  tab.key_down("up")
  wait(2s)
  expect place(tab) == pond
}

test "an arrow key doesn't steer while Ctrl, Alt or Meta is held" with test_tabs {
  set_time_limit(120s)
  modifier = each("ctrl", "alt", "meta")
  tab = open_town()
  tab.key_down(modifier)
  tab.key_down("down")
  wait(2s)
  tab.key_up("down")
  tab.key_up(modifier)
  wait(3s)
  expect place(tab) == "A puddle" and spot_of(tab) is none
}

test "letting go of an arrow just after pressing F doesn't cancel the ride" with test_tabs {
  set_time_limit(120s)
  tab = open_town()
  tab.key_down("left")
  tab.press("f")
  tab.key_up("left")
  wait(5s)
  expect place(tab) == "A pond with a rowboat"
}

test "the bicycle obeys the last thing that was pressed, whatever is let go" with test_tabs {
  set_time_limit(300s)
  tab = open_town()
  by_click = each(false, true)
  for lifted in [0, 1, 2] {
    tab.visit("/")
    wait(750ms)
    held = ["down", "left"]
    for key in held { tab.key_down(key) }
    if by_click { click_at(tab, 1100, 300) } else { tab.press("f") }
    for key in held[..lifted] { tab.key_up(key) }

    // A dialog lets go of any that are left.
    tab.press("r")
    tab.press("escape")
    wait(4s)
    expect place(tab) == if by_click { "A pond with a duck" } else { "A pond with a rowboat" }
    for key in held[lifted..] { tab.key_up(key) }
  }

  tab.visit("/")
  wait(750ms)
  if by_click { click_at(tab, 1100, 300) } else { tab.press("f") }
  tab.key_down("down")
  wait(1500ms)
  tab.key_up("down")
  wait(4s)
  expect place(tab) == "A pond with something in it"
}

const gulf = "/?sheet=1&at=-1646_-1639_316"

fn wait_for_title(tab: BrowserTab, title: Str) {
  expect becomes_true(20s, () => place(tab) == title)
}

test "F again on the way from the gulf doesn't turn back" with test_tabs {
  set_time_limit(120s)
  tab = open_town(gulf)
  follow = each("key", "button")
  for title in [
    "A gulf with an oil field",
    "A strait with a toll bridge",
    "A lake with a ferry",
    "A pond with a rowboat",
    "A puddle",
  ] {
    wait_for_title(tab, title)
    if follow == "key" { tab.press("f") } else { tab.click("Follow the rumor") }
  }

  wait(8s)
  expect place(tab) == "A pond with something in it"
}

test "F leads on from what the title block names, once that's its marvel or T is leading"
    with test_tabs {
  set_time_limit(120s)
  (address, key, passed, stop) = each(
    ("/", "f", "A pond with a rowboat", "A lake with a ferry"),
    (gulf, "t", "A strait with a toll bridge", "A gulf with an oil field"),
  )

  tab = open_town(address)
  tab.press(key)
  wait_for_title(tab, passed)
  tab.press("f")
  wait(12s)
  expect place(tab) == stop
}
