// These follow the bicycle's spot into the address, and out of it again.
import test_tabs { BrowserTab, becomes_true, css, open_tab, wait }
import ./helpers {
  Unwritten, camera_shown, choose_sheet, click_at, open_saved, open_town, place, record, remark,
  spot_of, tally, until_at_rest,
}
import ./paint/lettering { Words }
import ./rules/ride { Ride }
import ./rules/spot { Spot }
import ./rules/town { Street, Town }
import ./rules/vector { Vector }

with test_tabs

fn ride_by_key(tab: BrowserTab, key: Str) { _ = until_at_rest(tab, () => tab.press(key)) }

fn reload(tab: BrowserTab) {
  tab.reload()
  wait(750ms)
}

fn has_opening_words(tab: BrowserTab) -> Bool {
  tab.has_text(css("header"), "You are a correction, on a bicycle.")
}

test "a reload at Atlantis finds the bicycle there, with the opening words and the lie's call" {
  set_time_limit(120s)
  tab = open_town("/?sheet=1")
  expect tab.address() == "/?sheet=1"
  ride_by_key(tab, "l")
  expect tab.address().starts_with("/?sheet=1&at=") and not has_opening_words(tab)

  reload(tab)
  expect place(tab) == "Atlantis" and tally(tab) == "0 of 20" and has_opening_words(tab)
  expect remark(tab) == "The lie: And this is it in a dry year."
  ride_by_key(tab, "t")
  expect place(tab) == "A lagoon with ruins" and not has_opening_words(tab)
}

test "a friend's tab has my spot, and none of my corrections" {
  set_time_limit(120s)
  tab = open_town("/?sheet=1")
  ride_by_key(tab, "l")
  tab.press("space")
  ride_by_key(tab, "l")
  reload(tab)
  expect place(tab) == "An abyss with a kraken" and tally(tab) == "1 of 20"
  expect record(tab)
    == "The lie is at: An abyss with a kraken. Borrowed from: Atlantis. Escapes: 1."

  friend = open_town(tab.address())
  friend.resize(390, 800)
  expect place(friend) == "An abyss with a kraken" and tally(friend) == "0 of 20"
  expect not becomes_true(4s, () => remark(friend) != "")
  expect record(friend) == "The lie is at: Atlantis. Escapes: 0."
  expect friend.stored_keys(:tab) == [] and tab.stored(:tab, "sheet-1") == "[13]"
}

// Reloads, and checks that the view has the bicycle where it was from the first frame on.
fn expect_same_view_after_reload(tab: BrowserTab) {
  wait(3s)
  (address, before, earlier) = (tab.address(), camera_shown(), Words.ink.calls.size)
  tab.reload()
  wait(2s)
  expect tab.address() == address and Words.ink.calls.size > earlier
  for call in Words.ink.calls[earlier..] {
    expect call.args.pen.camera.focus.distance_to(before.focus) < 2.0
  }
}

test "a stop in mid-street is kept, by a click or by the keys" with Words = Unwritten {} {
  set_time_limit(120s)
  (ferry, lighthouse) = Town(1).ends_of(Street { from: 2, to: 3 })
  (middle, onward) = (ferry.toward(lighthouse, 0.5), (lighthouse - ferry).direction())
  tab = open_town("/?sheet=1")
  for _ in 0..2 { ride_by_key(tab, "f") }

  wait(2s)
  pixel = camera_shown().pixel_of(middle)
  halfway = until_at_rest(tab, () => click_at(tab, pixel.x, pixel.y))
  expect halfway.position().distance_to(middle) < 2.0 and halfway.heading().dot(onward) > 0.999
  expect_same_view_after_reload(tab)

  key = if onward.x > 0.0 { "left" } else { "right" }
  back = until_at_rest(tab, () => {
    tab.key_down(key)
    wait(250ms)
    tab.key_up(key)
  })

  expect (middle - back.position()).dot(onward) > 20.0 and back.heading().dot(onward) < -0.999
  expect_same_view_after_reload(tab)
}

test "a reload in mid-ride finds the last stop, even if storage is full" {
  set_time_limit(120s)
  tab = open_town("/?sheet=1")
  tab.set_storage_full(true)
  ride_by_key(tab, "f")
  tab.press("l")
  wait(3s)
  expect place(tab) != "A pond with a rowboat"
  reload(tab)
  expect place(tab) == "A pond with a rowboat"
}

test "one Back and one Forward each find a sheet as it was left" {
  set_time_limit(120s)
  tab = open_town("/?sheet=1")
  for _ in 0..2 { ride_by_key(tab, "f") }

  tab.press("space")
  choose_sheet(tab, 2)
  wait(1s)
  expect place(tab) == "A molehill" and tab.address() == "/?sheet=2"
  ride_by_key(tab, "l")
  tab.back()
  wait(1s)
  expect place(tab) == "A lake with a ferry" and tally(tab) == "1 of 20" and has_opening_words(tab)
  tab.forward()
  wait(1s)
  expect place(tab) == "A mountain range with a yeti" and tally(tab) == "0 of 20"
  expect remark(tab) == "The lie: And that's only the part above the ground."

  // The next rest changes the address, and that mustn't start the ride again as Forward did.
  ride_by_key(tab, "t")
  wait(1s)
  expect not has_opening_words(tab)
}

test "choosing the same sheet goes back to the bakery, and adds nothing to the history" {
  set_time_limit(120s)
  tab = open_town("/?sheet=2")
  choose_sheet(tab, 1)
  ride_by_key(tab, "f")
  tab.press("space")
  choose_sheet(tab, 1)
  for _ in 0..2 {
    wait(1s)
    expect place(tab) == "A puddle" and tally(tab) == "0 of 20" and tab.address() == "/?sheet=1"
    tab.reload()
  }

  tab.back()
  expect tab.address() == "/?sheet=2"
}

test "a spot that can't be read starts at the bakery, without a word" {
  set_time_limit(120s)
  tab = open_town(each("/?sheet=2&at=", "/?sheet=2&at=%3F%3F"))
  expect place(tab) == "A molehill" and remark(tab) == ""
  ride_by_key(tab, "f")
  reload(tab)
  expect place(tab) == Town(2).version(1).telling.title
}

test "only riding changes the address, and a round trip counts" {
  set_time_limit(120s)
  tab = open_town()
  for key in ["space", "m", "m", "+"] {
    tab.press(key)
    wait(500ms)
  }

  expect tab.address() == "/"
  tab.press("f")
  wait(750ms)
  rest = until_at_rest(tab, () => tab.press("t"))
  expect tab.address().starts_with("/?sheet=1&at=")
  expect rest.position().distance_to(Ride(1).position()) < 1.0
}

test "a held key changes the address once its road runs out, and not as it sets off" {
  set_time_limit(120s)
  tab = open_town("/?sheet=1")
  tab.key_down(each("down", "up", "left", "right"))
  wait(250ms)
  expect tab.address() == "/?sheet=1"
  expect becomes_true(60s, () => spot_of(tab) is not none)
  (address, stop) = (tab.address(), place(tab))
  wait(2s)
  expect tab.address() == address and place(open_town(address)) == stop
}

test "any spot leaves the tab's corrections as they were" {
  set_time_limit(120s)
  sea = Spot(Town(1).plots[4].center, Vector(1, 0)).written()
  tab = open_saved(1, [13, 2])
  for at in [sea, "9000000000000000000_-9000000000000000000_0", "goose"] {
    tab.visit("/?sheet=1&at={at}")
    wait(1s)
    expect tally(tab) == "2 of 20" and tab.stored(:tab, "sheet-1") == "[13,2]"
    expect (place(tab) == "An inland sea with a navy") == (at == sea)
  }
}

test "coming to rest doesn't disturb a dialog, the focus or a correction that isn't saved" {
  set_time_limit(120s)
  tab = open_town()
  tab.set_storage_full(true)
  _ = until_at_rest(tab, () => tab.press_in("Follow the rumor", "enter"))
  expect tab.is_focused("Follow the rumor")
  tab.click("Ring")
  _ = until_at_rest(tab, () => {
    tab.press("f")
    tab.press("n")
    tab.type("Sheet number", "42")
  })

  expect tab.value("Sheet number") == "42" and tab.is_focused("Sheet number")
  expect tally(tab) == "1 of 20"
}

test "F stops facing the way that it came, however the frames fall" {
  set_time_limit(300s)
  (number, degrees) = each((2, 303), (4, 311))
  tab = open_town()
  tab.resize(480, 400)
  paces: List<List<Int>> = [[4], [30], [60], [144], [7, 90, 24, 5, 50]]
  for rates in paces {
    tab.visit("/?sheet={number}")
    tab.press("f")
    for i in 0..20 {
      if spot_of(tab) is not none { break }
      tab.set_frame_rate(rates[i % rates.size])
      wait(250ms)
    }

    rest = spot_of(tab) else panic("five seconds are enough for the first marvel")
    expect (rates, (rest.degrees - degrees).abs() <= 15) == (rates, true)
  }
}
