"""Reads the words on the built page's canvas, for the scripts that ride round each story.

That's too many frames for a page test, where the page also measures its panels without their
capitals. To try other sheets, give their numbers to the script.
"""
import pathlib
import re
import sys
from concurrent.futures import ThreadPoolExecutor

from chromium import new_tab

HERE = pathlib.Path(__file__).parent
SOURCE = HERE.parent / "site/src"


def story_on(sheet):
    return ["puddle", "molehill", "goose"][(sheet - 1) % 3]


def titles_on(sheet):
    """They're in the order of the story, starting with the truth's."""
    return re.findall(r'title: "(.*?)"', (SOURCE / f"stories/{story_on(sheet)}.stet").read_text())


def labels_on(sheet):
    """They're in the same order as the titles."""
    source = (SOURCE / f"art/{story_on(sheet)}_features.stet").read_text()
    return [label.upper() for label in re.findall(r'(?:feature|attachment)\(\s*"(.*?)"', source)]


def overlap(one, other):
    return all(one[at] < other[at] + other[size] and other[at] < one[at] + one[size]
               for at, size in [("x", "width"), ("y", "height")])


def faults(frame, window, wanted, note):
    def shows(box):
        edge = frame["edge"]
        return (edge <= box["x"] <= window[0] - edge - box["width"]
                and edge <= box["y"] <= window[1] - edge - box["height"]
                and not any(overlap(box, cover) for cover in frame["covers"]))

    def is_whole(words):
        if words["text"] == "DETAIL A: THE TRUTH":  # It's written over whatever is on the drawing.
            return shows(words["box"])
        others = [other for other in frame["words"] if other is not words]
        return shows(words["box"]) and not any(overlap(words["box"], o["box"]) for o in others)

    whole = [(words["text"], words["size"]) for words in frame["words"] if is_whole(words)]
    wanted = wanted + list(zip(re.split(r"(?<=\.) ", note, maxsplit=1) if note else [], [24, 15]))
    found = [f"{text} is missing or covered" for text, size in wanted if (text, size) not in whole]
    found += [f"{words['text']} is a scrap" for words in frame["words"]
              if not words["isPencil"] and not is_whole(words)]
    label = [words["box"] for words in frame["words"] if words["text"] == wanted[0][0]]
    is_led = any(shows(leader["dot"]) and overlap(leader["shelf"], box)
                 for leader in frame["leaders"] for box in label)
    return found if is_led else found + ["the label's detail doesn't show"]


def check(tab, wait, window, label):
    frame = tab.value(f"{wait}.then(seen)")
    wanted = [(label, 13), (tab.text(".title-block dd"), 17)]
    found = faults(frame, window, wanted, tab.text(".title-block .note"))
    assert not found, f"{tab.text('.title-block h2')} in {window}: {', '.join(found)}"


def ring_at_each_stop(tab, sheet, window):
    labels = labels_on(sheet)
    check(tab, "rest()", window, labels[0])
    for label in labels[1:]:
        tab.press("KeyF", "f")
        check(tab, "rest()", window, label)
        tab.press("Space", " ")
        check(tab, "pass(2.75)", window, label)  # The remark is still showing.
        check(tab, "pass(0.75)", window, label)

    # The finished sheet is about to be shown. Smaller things lead back from its last marvel.
    tab.value("pass(1)")
    tab.press("KeyM", "m")
    for label in [labels[19], labels[18], labels[14], labels[0]]:
        tab.press("KeyT", "t")
        check(tab, "rest()", window, label)


def take_over(tab):
    # With storage full, each ring has its longest remark and each visit starts afresh.
    full = "Storage.prototype.setItem = () => { throw new DOMException('', 'QuotaExceededError') };"
    tab.call("Page.enable")
    tab.call("Page.addScriptToEvaluateOnNewDocument", source=full + (HERE / "canvas.js").read_text())


def ride_in_each_window(sheet, tour, windows, font_size):
    with new_tab() as tab:
        take_over(tab)
        tab.set_font_size(font_size)
        for window in windows:
            tab.resize(*window)
            tab.open(sheet)
            tour(tab, sheet, window)


def tour_each_story(tour, windows, font_size=16):
    sheets = map(int, sys.argv[1:] or [1, 2, 3])
    with ThreadPoolExecutor(3) as pool:
        list(pool.map(lambda sheet: ride_in_each_window(sheet, tour, windows, font_size), sheets))
