"""Serves the built site to Chromium, for what a page test can't do."""
import contextlib
import functools
import http.server
import json
import os
import shutil
import subprocess
import tempfile
import threading
import time


class Site(http.server.SimpleHTTPRequestHandler):
    def log_message(self, *_):
        pass


class PageHasGone(Exception):
    """The tab moved to another page while it was being asked a question."""


class Tab:
    """Speaks the DevTools protocol, over the pipes that Chromium expects at 3 and 4."""

    def __init__(self, profile, address):
        self.address = address
        program = os.environ.get("CHROME_PATH") or os.environ.get("CHROME")
        program = program or shutil.which("chromium") or "google-chrome"
        self.browser = subprocess.Popen(
            ["sh", "-c", 'exec "$@" 3<&0 4>&1 >/dev/null 2>&1', "sh", program, "--headless",
             "--no-sandbox", "--remote-debugging-pipe", "--disable-background-networking",
             "--window-size=640,480", f"--user-data-dir={profile}"],
            stdin=subprocess.PIPE, stdout=subprocess.PIPE)
        self.session = {}
        target = self.call("Target.createTarget", url="about:blank")
        self.session = self.call("Target.attachToTarget", flatten=True, **target)

    def call(self, method, **params):
        request = {"id": 1, "method": method, "params": params, **self.session}
        self.browser.stdin.write(json.dumps(request).encode() + b"\0")
        self.browser.stdin.flush()
        while True:
            reply = json.loads(b"".join(iter(self.next_byte, b"\0")))
            if "Inspected target navigated" in reply.get("error", {}).get("message", ""):
                raise PageHasGone
            if "id" in reply:
                return reply["result"]

    def next_byte(self):
        byte = self.browser.stdout.read(1)
        assert byte, "Chromium has gone"
        return byte

    def value(self, code):
        answer = self.call("Runtime.evaluate", expression=code, awaitPromise=True, returnByValue=True)
        assert "exceptionDetails" not in answer, answer
        return answer["result"].get("value")

    def text(self, selector):
        return self.value(f"document.querySelector('{selector}')?.textContent")

    def wait_until(self, is_done, complaint):
        deadline = time.monotonic() + 60
        while True:
            with contextlib.suppress(PageHasGone):
                if is_done():
                    return
            assert time.monotonic() < deadline, complaint
            time.sleep(0.05)

    def wait_for(self, selector, text):
        self.wait_until(lambda: self.text(selector) == text, f"{selector} isn't {text}")

    def key_down(self, place, letter):
        self.call("Input.dispatchKeyEvent", type="keyDown", code=place, key=letter, text=letter)

    def key_up(self, place, letter):
        self.call("Input.dispatchKeyEvent", type="keyUp", code=place, key=letter)

    def press(self, place, letter):
        self.key_down(place, letter)
        self.key_up(place, letter)

    def resize(self, width, height):
        self.call("Emulation.setDeviceMetricsOverride",
                  width=width, height=height, deviceScaleFactor=1, mobile=False)

    def set_font_size(self, pixels):
        self.call("Page.setFontSizes", fontSizes={"standard": pixels})

    def open(self, sheet):
        self.call("Page.navigate", url=f"{self.address}?sheet={sheet}")
        self.wait_until(lambda: self.text(".title-block h2"), "the page hasn't opened")

    def close(self):
        self.session = {}
        self.call("Browser.close")
        self.browser.wait()


@contextlib.contextmanager
def new_tab():
    site = functools.partial(Site, directory=os.environ["SITE"])
    server = http.server.ThreadingHTTPServer(("127.0.0.1", 0), site)
    threading.Thread(target=server.serve_forever, daemon=True).start()
    with tempfile.TemporaryDirectory(ignore_cleanup_errors=True) as profile:
        tab = Tab(profile, f"http://127.0.0.1:{server.server_port}/")
        try:
            yield tab
        finally:
            tab.close()
