import test_tabs
import ./helpers { open_town, ride_by, tally }

with test_tabs

test "a reload, or going back after opening another rumor by mistake, keeps the corrections" {
  set_time_limit(120s)
  tab = open_town()
  ride_by(tab, "Follow the rumor")
  tab.press("space")

  // N is next to M, and Space then presses the dialog's first button.
  tab.press("n")
  tab.press("space")
  expect tab.address() == "/?sheet=4" and tally(tab) == "0 of 20"
  tab.back()
  expect tally(tab) == "1 of 20"
  tab.reload()
  expect tally(tab) == "1 of 20"
}
