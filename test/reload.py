#!/usr/bin/env python3
"""Reloads at every marvel of each story, and reads the canvas as labels.py does."""
from canvas import check, labels_on, tour_each_story

UNTIL_AT_REST = """(async () => {
  const before = location.search;
  for (let i = 0; i < 120 && location.search == before; i++) await pass(0.25);
})()"""


def reload(tab):
    tab.value("window.isStale = true")
    tab.call("Page.reload")
    tab.wait_until(lambda: not tab.value("window.isStale") and tab.text(".title-block h2"),
                   "the page hasn't opened")


def reload_at_each_stop(tab, sheet, window):
    for label in labels_on(sheet)[1:]:
        tab.press("KeyF", "f")
        tab.value(UNTIL_AT_REST)
        reload(tab)
        assert tab.text("header p").startswith("You are a correction")

        # That's the second frame to be drawn. If the lie is here, it called out in the first.
        check(tab, "pass(0.75)", window, label)
        check(tab, "pass(3.5)", window, label)


tour_each_story(reload_at_each_stop, [(320, 568), (390, 800), (568, 320), (661, 320)])
