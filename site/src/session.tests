import random
import test_tabs { BrowserTab, css, wait }
import ./helpers { choose_sheet, open_town, remark, ride_by, tally, warning }
import ./rules/town { rumor_on }

with test_tabs

test "a reload, or going back after opening another rumor by mistake, keeps the corrections" {
  set_time_limit(120s)
  tab = open_town()
  ride_by(tab, "Follow the rumor")
  tab.press("space")

  // N is next to M, and Space then presses the dialog's first button.
  tab.press("n")
  tab.press("space")
  expect tab.address() == "/?sheet=4" and tally(tab) == "0 of 20"
  tab.back()
  expect tally(tab) == "1 of 20"
  tab.reload()
  expect tally(tab) == "1 of 20"
}

// What a rider expects of a tab: its history, and how far each sheet's story has been corrected.
type Visit {
  tab: BrowserTab,
  history: List<Sheet> = [1],
  at: Int = 0,
  corrected: Map<Sheet, Int> = Map(),
}

fn Visit.current(self) -> Sheet { @history[@at] }
fn Visit.count(self) -> Int { @corrected.get(@current()) else 0 }

fn Visit.correct_next(edit self) {
  @tab.press("f")
  wait(20s)
  @tab.press("space")
  (current, count) = (@current(), @count())
  @corrected[current] = count + 1
}

fn Visit.choose(edit self, wanted: Sheet) {
  choose_sheet(@tab, wanted)
  @corrected[wanted] = 0
  if wanted == @current() { return }
  @at += 1
  @history = @history[..@at] + [wanted]
}

fn Visit.go(edit self, step: Int) {
  if not (0 <= @at + step < @history.size) { return }
  @at += step
  if step < 0 { @tab.back() } else { @tab.forward() }
}

test "a sheet keeps its own revisions, in order, until it's chosen afresh" {
  set_time_limit(300s)
  var rng = random.new(each(1, 2, 3))
  var visit = Visit { tab: open_town() }
  visit.tab.resize(480, 400)
  for _ in 0..24 {
    match rng.below(6) {
      0 => visit.choose(rng.between(1, 3))
      1 => visit.tab.reload()
      2 => visit.go(-1)
      3 => visit.go(1)
      else => visit.correct_next()
    }

    tellings = rumor_on(visit.current()).story()[1..1 + visit.count()]
    visit.tab.press("r")
    expect visit.tab.texts(css("td.revised")) == tellings.map(telling => telling.note)
    visit.tab.press("escape")
  }
}

test "a save that's damaged, or storage that's full, doesn't stop the ride" {
  set_time_limit(120s)
  (text, expected) = each(("[2, 0, 2, -1, 21, 4]", "3 of 20"), ("goose", "1 of 20"))
  tab = open_town()
  tab.store(:tab, "sheet-1", text)
  tab.reload()
  tab.set_storage_full(true)
  ride_by(tab, "Follow the rumor")
  tab.click("Ring")
  expect tally(tab) == expected
}

test "a correction that can't be stored says so, and the next save includes it" {
  set_time_limit(120s)
  tab = open_town()
  tab.set_storage_full(true)
  tab.click("Ring")
  expect remark(tab) == "Puddle. No change."
  ride_by(tab, "Follow the rumor")
  tab.click("Ring")
  expect remark(tab) == "Corrected: A pond with a rowboat." + warning and tally(tab) == "1 of 20"
  tab.click("Ring")
  expect remark(tab) == "Already corrected."

  tab.set_storage_full(false)
  ride_by(tab, "Follow the rumor")
  tab.click("Ring")
  expect remark(tab) == "Corrected: A lake with a ferry."
  tab.reload()
  expect tally(tab) == "2 of 20"
  tab.press("r")
  expect tab.texts(css("tbody tr")) == [
    "1 A pond with a rowboat 14.4 m Puddle.",
    "2 A lake with a ferry 900.0 m Puddle. The ferry was a leaf.",
  ]
}

test "however storage comes and goes, a reload loses only what the rider was warned of" {
  set_time_limit(300s)
  number = each(1, 2, 3)
  var rng = random.new(number)
  tellings = rumor_on(number).story()[1..]
  tab = open_town("/?sheet={number}")
  tab.resize(480, 400)
  var corrected = 0, stored = 0
  for _ in 0..8 {
    is_full = rng.chance(0.5)
    tab.set_storage_full(is_full)
    if rng.chance(0.7) {
      tab.press("f")
      wait(15s)
      tab.press("space")

      // These rides only get far enough to meet the lie on sheet 2.
      title = tellings[corrected].title
      news = if title == "A mountain range with a yeti" { " The lie got away." } else { "" }
      usual = "Corrected: {title}.{news}"
      expect remark(tab) == if is_full { usual + warning } else { usual }
      corrected += 1
    } else {
      tab.press("space")
      expect ["Already corrected.", Ride(number).town.version(truth).telling.note].has(remark(tab))
    }

    if not is_full { stored = corrected }
    is_reloaded = rng.chance(0.3)
    if is_reloaded {
      tab.reload()
      corrected = stored
    }

    tab.press("r")
    expect tab.texts(css("td.revised")) == tellings[..corrected].map(telling => telling.note)
    tab.press("escape")

    // From the bakery, F leads to the first marvel whose correction was lost.
    if is_reloaded { tab.visit("/?sheet={number}") }
  }
}
