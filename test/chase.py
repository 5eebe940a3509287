#!/usr/bin/env python3
"""Chases the lie round every marvel of each story, and reads the canvas as labels.py does."""
from canvas import check, labels_on, titles_on, tour_each_story

UNTIL_IT_CALLS = """(async () => {
  const remark = document.querySelector(".handlebars p");
  for (let i = 0; i < 120 && !remark.textContent.startsWith("The lie:"); i++) await pass(0.25);
  return remark.textContent;
})()"""


def chase(tab, sheet, window):
    labels = dict(zip(titles_on(sheet), labels_on(sheet)))
    while labels:
        tab.press("KeyL", "l")
        assert tab.value(UNTIL_IT_CALLS).startswith("The lie:"), f"it hasn't called in {window}"
        label = labels.pop(tab.text(".title-block h2"))
        check(tab, "pass(2.25)", window, label)  # It's still calling.
        check(tab, "pass(2.5)", window, label)
        if labels:
            tab.press("Space", " ")
            check(tab, "pass(2.75)", window, label)
        if len(labels) == 1:
            tab.value("pass(2)")  # The finished sheet is shown.


tour_each_story(chase, [(320, 568), (568, 320), (1280, 800)])
