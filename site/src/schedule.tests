import test_tabs { becomes_true, css, wait }
import ./helpers {
  all_but, click_on_sheet, open_corrected, open_saved, open_town, place, record, remark, ride_by,
  tally,
}
import ./rules/town { Street, Town }
import ./stories/puddle

with test_tabs

test "the schedule lists the revisions in the order that they were rung" {
  set_time_limit(120s)
  tab = open_town()
  tab.click("Revisions")
  expect tab.has_text(css("dialog"), "Nothing has been corrected.")
  tab.click("Keep riding")

  for _ in 0..2 { ride_by(tab, "Follow the rumor") }

  tab.click("Ring")
  ride_by(tab, "Smaller things")
  tab.click("Ring")
  tab.press("r")
  expect tab.texts(css("tbody tr")) == [
    "1 A lake with a ferry 900.0 m Puddle. The ferry was a leaf.",
    "2 A pond with a rowboat 14.4 m Puddle.",
  ]
}

test "correcting every marvel earns the stamp, and the town can still be ridden" {
  set_time_limit(300s)
  tab = open_town()
  tab.resize(480, 400)
  for telling in puddle.story[1..] {
    expect not tab.is_visible("As built")
    tab.press("f")
    expect becomes_true(30s, () => place(tab) == telling.title and tab.count(css(".is-heard")) == 1)
    tab.press("space")
    news = match telling.title {
      "Atlantis" | "The Arctic Ocean" => " The lie got away."
      "The South Seas" => " The lie has nowhere left to go."
      else => ""
    }

    expect remark(tab) == "Corrected: {telling.title}.{news}"
    if telling.title == "Atlantis" {
      expect record(tab) == "The lie is at: The Arctic Ocean. Borrowed from: Atlantis. Escapes: 1."
    }
  }

  wait(4s)
  expect tally(tab) == "20 of 20" and tab.is_visible("As built")
  expect tab.is_disabled("Follow the rumor") and tab.is_visible("Escapes: 2.")
  expect record(tab) == "The lie is at the bakery. Escapes: 2."

  tab.press("m")
  tab.press("t")
  wait(7s)
  expect place(tab) == "A bay with pirates" and not tab.is_visible("As built")
}

test "the stamp says so if the lie never got away" {
  set_time_limit(120s)
  tab = open_corrected(3, 20)
  wait(5s)
  expect tab.has_text(css(".stamp"), "The lie never got away.")
  expect not tab.has_text(css(".stamp"), "Escapes")
}

test "a ring that corrects two geese is one escape, from the second" {
  set_time_limit(120s)
  town = Town(3)
  tab = open_saved(3, all_but([1, 2, 14]))
  expect record(tab)
    == "The lie is at: A goose that takes passengers. Borrowed from: The Goose Emperor. Escapes: 1."

  (start, end) = town.ends_of(Street { from: 1, to: 2 })
  click_on_sheet(tab, town, start.toward(end, 0.5))
  wait(8s)
  tab.click("Ring")
  expect remark(tab)
    == "Corrected: A goose the size of a pony. A goose that takes passengers. The lie got away."
  expect record(tab)
    == "The lie is at: A goose with an enormous egg. "
      + "Borrowed from: A goose that takes passengers. Escapes: 2."
}

test "a save from before the lie came to town is followed, until its sheet is chosen afresh" {
  set_time_limit(120s)
  tab = open_town()
  expect record(tab) == "The lie is at: Atlantis. Escapes: 0."
  tab.store(:tab, "sheet-1", "[13,10]")
  tab.reload()
  saved =
    "The lie is at: An inland sea with a navy. Borrowed from: An abyss with a kraken. Escapes: 2."
  expect record(tab) == saved

  tab.click("Other rumors")
  tab.click("It was a slightly large goose")
  tab.back()
  expect record(tab) == saved and remark(tab) == ""
  tab.forward()
  expect record(tab) == "The lie is at: The Goose Emperor. Escapes: 0."
  tab.back()
  tab.click("Other rumors")
  tab.click("Open that sheet")
  expect record(tab) == "The lie is at: Atlantis. Escapes: 0."
}

test "the record shows above a long list on a phone, either way up" {
  set_time_limit(120s)
  (width, height) = each((320, 568), (568, 320))
  tab = open_corrected(1, 19)
  tab.resize(width, height)
  tab.press("r")
  wait(1s)
  (dialog, lines) = (tab.bounding_box(css("dialog")), tab.bounding_box(css(".record")))
  expect dialog.y < lines.y and lines.y + lines.height < tab.bounding_box("Keep riding").y
}
