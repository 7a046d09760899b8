"""Opens the built site in Chromium, for the scripts in this folder."""
import contextlib
import functools
import http.server
import json
import os
import shutil
import signal
import subprocess
import threading
import time

CHROMIUM = os.environ.get("CHROME") or os.environ.get("CHROME_PATH") or shutil.which("chromium")


class Tab:
    """The page, driven over Chromium's debugging pipes."""

    def __init__(self, browser, address):
        self.browser, self.last_id, self.session = browser, 0, {}
        target = self.call("Target.createTarget", url=address)["targetId"]
        self.session = self.call("Target.attachToTarget", targetId=target, flatten=True)

    def call(self, method, **params):
        self.last_id += 1
        request = {"id": self.last_id, "method": method, "params": params, **self.session}
        self.browser.stdin.write(json.dumps(request).encode() + b"\0")
        self.browser.stdin.flush()
        while True:
            reply = json.loads(b"".join(iter(self.read_byte, b"\0")))
            if reply.get("id") == self.last_id:
                return reply.get("result", {})

    def read_byte(self):
        byte = self.browser.stdout.read(1)
        assert byte, "Chromium stopped"
        return byte

    def run(self, script):
        reply = self.call("Runtime.evaluate", expression=script, awaitPromise=True)
        return reply.get("result", {}).get("value")

    def expect(self, script, wanted):
        deadline = time.monotonic() + 30
        while (found := self.run(script)) != wanted:
            assert time.monotonic() < deadline, f"expected {wanted}, and found {found}"
            time.sleep(0.2)


@contextlib.contextmanager
def browser_that_crashes(profile, address):
    flags = ["--headless", "--remote-debugging-pipe", f"--user-data-dir={profile}"]
    if os.geteuid() == 0:
        flags.append("--no-sandbox")  # Chromium won't start as root without this.
    browser = subprocess.Popen(
        ["sh", "-c", 'exec "$@" 3<&0 4>&1 >/dev/null 2>&1', "sh", CHROMIUM, *flags],
        stdin=subprocess.PIPE,
        stdout=subprocess.PIPE,
        start_new_session=True,
    )
    try:
        yield Tab(browser, address)
    finally:
        os.killpg(browser.pid, signal.SIGKILL)
        browser.wait()


def serve_site():
    """Returns its address."""
    handler = functools.partial(http.server.SimpleHTTPRequestHandler, directory=os.environ["SITE"])
    server = http.server.ThreadingHTTPServer(("127.0.0.1", 0), handler)
    threading.Thread(target=server.serve_forever, daemon=True).start()
    return f"http://127.0.0.1:{server.server_port}/"
