#!/usr/bin/env python3
"""Types on the built page as a Colemak keyboard does.

A page test can only press a key in its QWERTY place, so this drives Chromium itself.
"""
import functools
import http.server
import json
import os
import shutil
import subprocess
import tempfile
import threading
import time


class Site(http.server.SimpleHTTPRequestHandler):
    def log_message(self, *_):
        pass


class Tab:
    """Speaks the DevTools protocol, over the pipes that Chromium expects at 3 and 4."""

    def __init__(self, profile):
        program = os.environ.get("CHROME_PATH") or os.environ.get("CHROME")
        program = program or shutil.which("chromium") or "google-chrome"
        self.browser = subprocess.Popen(
            ["sh", "-c", 'exec "$@" 3<&0 4>&1 >/dev/null 2>&1', "sh", program, "--headless",
             "--no-sandbox", "--remote-debugging-pipe", "--disable-background-networking",
             "--window-size=640,480", f"--user-data-dir={profile}"],
            stdin=subprocess.PIPE, stdout=subprocess.PIPE)
        self.session = {}
        target = self.call("Target.createTarget", url="about:blank")
        self.session = self.call("Target.attachToTarget", flatten=True, **target)

    def call(self, method, **params):
        request = {"id": 1, "method": method, "params": params, **self.session}
        self.browser.stdin.write(json.dumps(request).encode() + b"\0")
        self.browser.stdin.flush()
        while True:
            reply = json.loads(b"".join(iter(self.next_byte, b"\0")))
            if "id" in reply:
                return reply["result"]

    def next_byte(self):
        byte = self.browser.stdout.read(1)
        assert byte, "Chromium has gone"
        return byte

    def value(self, code):
        return self.call("Runtime.evaluate", expression=code)["result"].get("value")

    def text(self, selector):
        return self.value(f"document.querySelector('{selector}')?.textContent")

    def wait_for(self, selector, text):
        deadline = time.monotonic() + 60
        while self.text(selector) != text:
            assert time.monotonic() < deadline, f"{selector} is {self.text(selector)}, not {text}"
            time.sleep(0.05)

    def key_down(self, place, letter):
        self.call("Input.dispatchKeyEvent", type="keyDown", code=place, key=letter, text=letter)

    def key_up(self, place, letter):
        self.call("Input.dispatchKeyEvent", type="keyUp", code=place, key=letter)

    def open(self, address):
        self.call("Page.navigate", url=address)
        self.wait_for(".title-block h2", "A puddle")

    def close(self):
        self.session = {}
        self.call("Browser.close")
        self.browser.wait()


def the_key_in_the_place_of_s_rides_south(tab):
    tab.key_down("KeyS", "r")
    time.sleep(1.5)
    assert tab.text("dialog h2") is None, f"it opened {tab.text('dialog h2')}"
    tab.wait_for(".title-block h2", "A pond with something in it")
    tab.key_up("KeyS", "r")


def the_key_in_the_usual_place_of_r_lists_the_revisions(tab):
    tab.key_down("KeyR", "r")
    tab.key_up("KeyR", "r")
    tab.wait_for("dialog h2", "Schedule of revisions, sheet 1")


def a_steering_key_types_in_a_field(tab):
    tab.key_down("KeyJ", "n")
    tab.key_up("KeyJ", "n")
    tab.wait_for("dialog h2", "Other rumors")
    tab.value("document.querySelector('input').select()")
    tab.key_down("KeyS", "r")
    tab.key_up("KeyS", "r")
    assert tab.value("document.querySelector('input').value") == "r"


site = functools.partial(Site, directory=os.environ["SITE"])
server = http.server.ThreadingHTTPServer(("127.0.0.1", 0), site)
threading.Thread(target=server.serve_forever, daemon=True).start()
with tempfile.TemporaryDirectory(ignore_cleanup_errors=True) as profile:
    tab = Tab(profile)
    try:
        for test in [
            the_key_in_the_place_of_s_rides_south,
            the_key_in_the_usual_place_of_r_lists_the_revisions,
            a_steering_key_types_in_a_field,
        ]:
            tab.open(f"http://127.0.0.1:{server.server_port}/")
            test(tab)
    finally:
        tab.close()
