#!/usr/bin/env python3
"""Measures the panels and the buttons with the browser's font size turned up.

A page test can't change that.
"""
from concurrent.futures import ThreadPoolExecutor

from canvas import HERE, take_over
from chromium import new_tab

# Both sides of each of the style sheet's limits, and some sizes between them.
WIDTHS = [320, 390, 560, 561, 660, 661, 768, 860, 861, 1024, 1160, 1161, 1440]
HEIGHTS = [320, 390, 480, 481, 568, 640, 641, 800]
WINDOWS = [(width, height) for width in WIDTHS for height in HEIGHTS if max(width, height) >= 568]


def click(tab, selector):
    box = tab.value(f"document.querySelector('{selector}').getBoundingClientRect().toJSON()")
    for kind in ["mousePressed", "mouseReleased"]:
        tab.call("Input.dispatchMouseEvent", type=kind, button="left", clickCount=1,
                 x=box["x"] + box["width"] / 2, y=box["y"] + box["height"] / 2)


def expect_no_faults(tab, where):
    found = tab.value("faults()")
    assert not found, f"{where}: {', '.join(found)}"


def the_lie_can_be_chased_by_its_button(tab):
    for font_size in [24, 20]:
        tab.set_font_size(font_size)
        for window in [(1024, 768), (900, 700), (768, 1024), (390, 800), (320, 568), (568, 320)]:
            tab.resize(*window)
            tab.open(1)
            tab.value("pass(0.75)")
            expect_no_faults(tab, f"at the bakery, in {window} at {font_size}")
            click(tab, ".handlebars button:last-child")
            tab.value("rest()")
            assert tab.text(".title-block h2") == "Atlantis"
            expect_no_faults(tab, f"at Atlantis, in {window} at {font_size}")


def remember_every_stop(tab, sheet):
    tab.open(sheet)
    tab.value("pass(0.75).then(remember)")
    for _ in range(20):
        tab.press("KeyF", "f")
        tab.value("rest().then(rememberWithOpeningWords)")
        tab.press("Space", " ")
        tab.value("pass(0.25).then(rememberWithOpeningWords).then(() => pass(3.25))")

    tab.value("pass(2).then(remember)")
    assert tab.text(".stamp strong") == "As built"


def the_panels_fit_any_window_and_their_letters_never_shrink(tab, sheet):
    remember_every_stop(tab, sheet)
    for turn, window in enumerate(WINDOWS):
        tab.resize(*window)
        # The windows take turns at the stops, and all have the first screen and the stamp.
        stops = [0, *range(1 + turn % 5, 41, 5), 41]
        sizes = []
        for font_size in [16, 17 + turn % 7, 24]:
            tab.set_font_size(font_size)
            found = tab.value(f"inEachFace(() => measureCopies(faults, {stops}))")
            assert not found, f"on sheet {sheet}, in {window} at {font_size}: {found[0]}"
            sizes.append(tab.value("measureCopies(letterSizes, [0, 41])"))

        assert all(a <= b <= c for a, b, c in zip(*sizes)), f"letters shrink in {window}"


def the_letters_grow_where_there_is_room(tab):
    tab.open(1)
    tab.set_font_size(24)
    for window, least in [((1920, 1080), 24), ((1280, 800), 22), ((1024, 768), 19), ((390, 800), 19)]:
        tab.resize(*window)
        size = tab.value("parseFloat(getComputedStyle(document.querySelector('main')).fontSize)")
        assert least <= size <= 24, f"the letters are {size} in {window}"


def every_button_in_a_dialog_can_be_scrolled_to(tab):
    tab.open(3)
    tab.set_font_size(24)
    for place, letter in [("KeyN", "n"), ("KeyR", "r"), ("Slash", "?")]:
        tab.press(place, letter)
        tab.wait_until(lambda: tab.text("dialog h2"), "no dialog has opened")
        for window in WINDOWS:
            tab.resize(*window)
            found = tab.value("faultsInDialog()")
            assert not found, f"{tab.text('dialog h2')}, in {window}: {found[0]}"

        click(tab, "dialog footer button")
        tab.wait_until(lambda: not tab.text("dialog h2"), "the dialog hasn't closed")


def run(test, *arguments):
    with new_tab() as tab:
        take_over(tab)
        tab.call("Page.addScriptToEvaluateOnNewDocument", source=(HERE / "panels.js").read_text())
        test(tab, *arguments)


tests = [(the_panels_fit_any_window_and_their_letters_never_shrink, sheet) for sheet in [1, 2, 3]] + [
    (the_lie_can_be_chased_by_its_button,),
    (the_letters_grow_where_there_is_room,),
    (every_button_in_a_dialog_can_be_scrolled_to,),
]
with ThreadPoolExecutor(3) as pool:
    list(pool.map(lambda test: run(*test), tests))
