#!/usr/bin/env python3
"""Goes back and forward in ways that a page test can't.

It jumps over an entry, and returns to a page that Chromium has kept frozen.
"""
from chromium import new_tab

PLACE, TALLY = ".title-block h2", ".title-block dl div:last-child dd"
POND, LAKE = "A pond with a rowboat", "A lake with a ferry"


def follow_rumor(tab):
    before = tab.value("location.search")
    tab.press("KeyF", "f")
    tab.wait_until(lambda: tab.value("location.search") != before, "the address hasn't changed")


def choose(tab, sheet):
    tab.press("KeyN", "n")
    tab.wait_for("dialog h2", "Other rumors")
    tab.value("document.querySelector('input').select()")
    tab.call("Input.insertText", text=str(sheet))
    tab.value("document.querySelector('form').requestSubmit()")
    tab.wait_until(lambda: tab.value("location.search") == f"?sheet={sheet}", "it hasn't opened")


def riding_adds_no_entry_and_a_jump_finds_another_spot_on_the_same_sheet(tab):
    entries = tab.value("history.length")
    follow_rumor(tab)
    follow_rumor(tab)
    assert tab.value("history.length") == entries
    choose(tab, 2)
    choose(tab, 1)
    follow_rumor(tab)
    tab.value("history.go(-2)")
    tab.wait_for(PLACE, LAKE)
    tab.value("history.go(2)")
    tab.wait_for(PLACE, POND)


def a_frozen_page_keeps_the_corrections_that_were_saved_after_it(tab):
    follow_rumor(tab)
    tab.value("window.isFirstPage = true")
    tab.open(1)
    tab.wait_for(PLACE, "A puddle")
    follow_rumor(tab)
    follow_rumor(tab)
    tab.press("Space", " ")
    tab.wait_for(TALLY, "1 of 20")

    tab.value("history.back()")
    tab.wait_for(PLACE, POND)
    assert tab.value("window.isFirstPage"), "the page was loaded again, so this tests nothing"
    tab.wait_for(TALLY, "1 of 20")
    tab.press("Space", " ")
    tab.wait_for(".handlebars p", f"Corrected: {POND}.")
    assert tab.text(TALLY) == "2 of 20", "the lake's correction has been lost"


for test in [
    riding_adds_no_entry_and_a_jump_finds_another_spot_on_the_same_sheet,
    a_frozen_page_keeps_the_corrections_that_were_saved_after_it,
]:
    with new_tab() as tab:
        tab.open(1)
        test(tab)
