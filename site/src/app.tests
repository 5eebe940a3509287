import test_tabs { css, wait }
import ./helpers { click_at, figures, open_town, place, remark, ride, tally }

with test_tabs

test "the rumor leads out to the sea, and smaller things lead back to the puddle" {
  set_time_limit(120s)
  tab = open_town()
  expect figures(tab) == ["60 cm", "60 cm", "1 : 1", "0 of 20"]
  expect tab.is_disabled("Smaller things")

  ride(tab, "Follow the rumor")
  expect figures(tab) == ["14.4 m", "60 cm", "24 : 1", "0 of 20"]
  ride(tab, "Follow the rumor")
  expect figures(tab) == ["900.0 m", "60 cm", "1,500 : 1", "0 of 20"]
  expect tab.has_text(css(".title-block"), "The ferry goes on the hour.")
  for _ in 0..2 { ride(tab, "Follow the rumor") }

  expect place(tab) == "An inland sea with a navy"
  for smaller in [
    "A great lake with a lighthouse",
    "A lake with a ferry",
    "A pond with a rowboat",
    "A puddle",
  ] {
    ride(tab, "Smaller things")
    expect place(tab) == smaller
  }

  expect tally(tab) == "0 of 20"
}

test "the bell leaves the truth alone, and corrects a pond just once" {
  tab = open_town()
  tab.click("Ring")
  expect remark(tab) == "Puddle. No change." and tab.count(css(".is-heard")) == 0

  ride(tab, "Follow the rumor")
  expect remark(tab) == "" and tab.count(css(".is-heard")) == 1
  tab.press("space")
  expect remark(tab) == "Corrected: A pond with a rowboat."
  expect tab.texts(css(".title-block .note")) == ["Puddle."]
  tab.press("space")
  expect remark(tab) == "Already corrected." and tally(tab) == "1 of 20"
}

test "Space presses a button that was reached by the keyboard, and doesn't ring" {
  tab = open_town()
  tab.press_in("Follow the rumor", "space")
  expect remark(tab) == ""
  wait(4s)
  expect place(tab) == "A pond with a rowboat"
}

test "a held key rides down the street, and letting go stops" {
  tab = open_town()
  key = each("down", "s")
  tab.key_down(key)
  wait(1500ms)
  tab.key_up(key)
  wait(5s)
  expect place(tab) == "A pond with something in it"

  tab.key_down("up")
  wait(3s)
  expect place(tab) != "A pond with something in it"
}

test "clicking a pond rides to it" {
  tab = open_town()
  click_at(tab, 1100, 300)
  wait(4s)
  expect place(tab) == "A pond with a duck"
}

test "a pinch, or a touch that's interrupted, doesn't send the bicycle anywhere" {
  tab = open_town()
  tab.finger_down(css("canvas"), 1100, 300)
  tab.cancel_touch()
  tab.finger_down(css("canvas"), 1100, 300)
  tab.finger_down(css("canvas"), 1000, 300, finger: 2)
  tab.finger_move(css("canvas"), 1050, 300, finger: 2)
  tab.finger_up(finger: 2)
  tab.finger_move(css("canvas"), 1120, 300)
  tab.finger_up()
  wait(4s)
  expect place(tab) == "A puddle"
}
