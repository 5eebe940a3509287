import test_tabs
import ./helpers { open_town, ride_by, tally }

// The test reads this fake's calls.
data Unheard {}

Unheard is Bell {
  fn sound(self) {}
}

test "the bell sounds once for each ring, unless it's muted" with test_tabs, Bell = Unheard {} {
  set_time_limit(120s)
  tab = open_town()
  expect Bell.sound.calls.size == 0
  tab.click("Ring")
  expect Bell.sound.calls.size == 1

  tab.click("Mute")
  ride_by(tab, "Follow the rumor")
  tab.click("Ring")
  expect Bell.sound.calls.size == 1 and tally(tab) == "1 of 20"

  tab.click("Mute")
  tab.press("space")
  expect Bell.sound.calls.size == 2
}
