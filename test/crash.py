#!/usr/bin/env python3
"""Kills Chromium after some edits, and expects to find them all when it's started again.

A page test can't do this, since its browser never loses what it has stored.
"""
import contextlib
import functools
import http.server
import json
import os
import shutil
import signal
import subprocess
import tempfile
import threading
import time

CHROMIUM = os.environ.get("CHROME") or os.environ.get("CHROME_PATH") or shutil.which("chromium")
COUNT_MASKS = """document.querySelectorAll("[aria-label^='Lane of']").length"""
ADD_MASK = """document.querySelector(".app").dispatchEvent(
    new KeyboardEvent("keydown", { key: "m", code: "KeyM", bubbles: true }))"""


class Tab:
    """The page, driven over Chromium's debugging pipes."""

    def __init__(self, browser, address):
        self.browser, self.last_id, self.session = browser, 0, {}
        target = self.call("Target.createTarget", url=address)["targetId"]
        self.session = self.call("Target.attachToTarget", targetId=target, flatten=True)

    def call(self, method, **params):
        self.last_id += 1
        request = {"id": self.last_id, "method": method, "params": params, **self.session}
        self.browser.stdin.write(json.dumps(request).encode() + b"\0")
        self.browser.stdin.flush()
        while True:
            reply = json.loads(b"".join(iter(self.read_byte, b"\0")))
            if reply.get("id") == self.last_id:
                return reply.get("result", {})

    def read_byte(self):
        byte = self.browser.stdout.read(1)
        assert byte, "Chromium stopped"
        return byte

    def run(self, script):
        return self.call("Runtime.evaluate", expression=script).get("result", {}).get("value")

    def expect_masks(self, count):
        deadline = time.monotonic() + 30
        while (found := self.run(COUNT_MASKS)) != count:
            assert time.monotonic() < deadline, f"expected {count} masks, and found {found}"
            time.sleep(0.2)


@contextlib.contextmanager
def browser_that_crashes(profile, address):
    flags = ["--headless", "--remote-debugging-pipe", f"--user-data-dir={profile}"]
    if os.geteuid() == 0:
        flags.append("--no-sandbox")  # Chromium won't start as root without this.
    browser = subprocess.Popen(
        ["sh", "-c", 'exec "$@" 3<&0 4>&1 >/dev/null 2>&1', "sh", CHROMIUM, *flags],
        stdin=subprocess.PIPE,
        stdout=subprocess.PIPE,
        start_new_session=True,
    )
    try:
        yield Tab(browser, address)
    finally:
        os.killpg(browser.pid, signal.SIGKILL)
        browser.wait()


handler = functools.partial(http.server.SimpleHTTPRequestHandler, directory=os.environ["SITE"])
server = http.server.ThreadingHTTPServer(("127.0.0.1", 0), handler)
threading.Thread(target=server.serve_forever, daemon=True).start()
address = f"http://127.0.0.1:{server.server_port}/"

with tempfile.TemporaryDirectory(ignore_cleanup_errors=True) as profile:
    with browser_that_crashes(profile, address) as tab:
        # Chromium writes its local storage 5 seconds after a change, and then not for a minute.
        for count in (5, 6):
            tab.expect_masks(count)
            tab.run(ADD_MASK)
            time.sleep(8)
        tab.expect_masks(7)

    with browser_that_crashes(profile, address) as tab:
        tab.expect_masks(7)
