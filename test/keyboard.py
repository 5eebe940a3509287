#!/usr/bin/env python3
"""Types on the built page as a Colemak keyboard does, and leaves its window with a key held.

A page test can only press a key in its QWERTY place, and its window never loses the focus, so this
drives Chromium itself.
"""
import time

from canvas import take_over
from chromium import new_tab


def the_key_in_the_place_of_s_rides_south(tab):
    tab.key_down("KeyS", "r")
    time.sleep(1.5)
    assert tab.text("dialog h2") is None, f"it opened {tab.text('dialog h2')}"
    tab.wait_for(".title-block h2", "A pond with something in it")
    tab.key_up("KeyS", "r")


def the_key_in_the_usual_place_of_r_lists_the_revisions(tab):
    tab.press("KeyR", "r")
    tab.wait_for("dialog h2", "Schedule of revisions, sheet 1")


def a_steering_key_types_in_a_field(tab):
    tab.press("KeyJ", "n")
    tab.wait_for("dialog h2", "Other rumors")
    tab.value("document.querySelector('input').select()")
    tab.press("KeyS", "r")
    assert tab.value("document.querySelector('input').value") == "r"


def a_held_key_is_let_go_when_the_window_loses_the_focus(tab):
    take_over(tab)
    tab.open(1)
    tab.value("pass(0.75)")
    tab.call("Input.dispatchKeyEvent", type="rawKeyDown", code="ArrowDown", key="ArrowDown")
    tab.value("pass(0.25)")
    tab.value("dispatchEvent(new Event('blur'))")
    tab.value("pass(5)")
    assert "&at=" in tab.value("location.search"), "the bicycle hasn't ridden and stopped"
    assert tab.text(".title-block h2") == "A puddle"


with new_tab() as tab:
    for test in [
        the_key_in_the_place_of_s_rides_south,
        the_key_in_the_usual_place_of_r_lists_the_revisions,
        a_steering_key_types_in_a_field,
        a_held_key_is_let_go_when_the_window_loses_the_focus,
    ]:
        tab.open(1)
        test(tab)
