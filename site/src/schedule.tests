import test_tabs { becomes_true, css, wait }
import ./helpers { open_town, place, ride_by, tally }
import ./stories/puddle

with test_tabs

test "the schedule lists the revisions in the order that they were rung" {
  set_time_limit(120s)
  tab = open_town()
  tab.click("Revisions")
  expect tab.has_text(css("dialog"), "Nothing has been corrected.")
  tab.click("Keep riding")

  for _ in 0..2 { ride_by(tab, "Follow the rumor") }

  tab.click("Ring")
  ride_by(tab, "Smaller things")
  tab.click("Ring")
  tab.press("r")
  expect tab.texts(css("tbody tr")) == [
    "1 A lake with a ferry 900.0 m Puddle. The ferry was a leaf.",
    "2 A pond with a rowboat 14.4 m Puddle.",
  ]
}

test "correcting every marvel earns the stamp, and the town can still be ridden" {
  set_time_limit(300s)
  tab = open_town()
  tab.resize(480, 400)
  for telling in puddle.story[1..] {
    expect not tab.is_visible("As built")
    tab.press("f")
    expect becomes_true(30s, () => place(tab) == telling.title and tab.count(css(".is-heard")) == 1)
    tab.press("space")
  }

  wait(4s)
  expect tally(tab) == "20 of 20" and tab.is_visible("As built")
  expect tab.is_disabled("Follow the rumor")

  tab.press("m")
  tab.press("t")
  wait(7s)
  expect place(tab) == "A bay with pirates" and not tab.is_visible("As built")
}
