#!/usr/bin/env python3
"""Measures the panels and the buttons with the browser's font size turned up.

A page test can't change that.
"""
import pathlib

from chromium import new_tab

HERE = pathlib.Path(__file__).parent


def click(tab, selector):
    box = tab.value(f"document.querySelector('{selector}').getBoundingClientRect().toJSON()")
    for kind in ["mousePressed", "mouseReleased"]:
        tab.call("Input.dispatchMouseEvent", type=kind, button="left", clickCount=1,
                 x=box["x"] + box["width"] / 2, y=box["y"] + box["height"] / 2)


def expect_no_faults(tab, where):
    found = tab.value("faults()")
    assert not found, f"{where}: {', '.join(found)}"


def the_lie_can_be_chased_by_its_button(tab):
    for font_size in [24, 20]:
        tab.set_font_size(font_size)
        for window in [(1024, 768), (900, 700), (768, 1024), (390, 800), (320, 568), (568, 320)]:
            tab.resize(*window)
            tab.open(1)
            tab.value("pass(0.75)")
            expect_no_faults(tab, f"at the bakery, in {window} at {font_size}")
            click(tab, ".handlebars button:last-child")
            tab.value("rest()")
            assert tab.text(".title-block h2") == "Atlantis"
            expect_no_faults(tab, f"at Atlantis, in {window} at {font_size}")


with new_tab() as tab:
    tab.call("Page.enable")
    for script in ["labels.js", "panels.js"]:
        tab.call("Page.addScriptToEvaluateOnNewDocument", source=(HERE / script).read_text())
    the_lie_can_be_chased_by_its_button(tab)
