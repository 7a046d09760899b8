"""Opens the built site in Chromium, for the scripts in test/."""
import contextlib
import functools
import http.server
import itertools
import json
import os
import shutil
import signal
import subprocess
import tempfile
import threading
import time

CHROMIUM = os.environ.get("CHROME") or os.environ.get("CHROME_PATH") or shutil.which("chromium")
CALL_IDS = itertools.count(1)

WORK_KEY = "stet-account/:unsent/work"
EARLIER_WORK_KEY = "work"
NO_WORK = '{"edited":[]}'
VERDICT = """document.querySelector(".verdict p")?.textContent"""
COUNT_MASKS = """document.querySelectorAll("[aria-label^='Lane of']").length"""
COUNT_LEAKS = """document.querySelectorAll(".leaks > li").length"""
IS_REFUSED = """document.body.textContent.includes("Another tab has changed this recording")"""
HAS_WARNING = """document.querySelector(".unreadable, .toast[data-kind=warning]") != null"""
ADD_MASK = """document.querySelector(".app").dispatchEvent(
    new KeyboardEvent("keydown", { key: "m", code: "KeyM", bubbles: true }))"""

# The milliseconds from the press until the page has been drawn again.
FIX_ALL = """(async () => {
    const start = performance.now();
    [...document.querySelectorAll("button")].find(it => it.textContent == "Fix all").click();
    while (!document.querySelector(".verdict.safe")) await new Promise(requestAnimationFrame);
    await new Promise(done => requestAnimationFrame(() => setTimeout(done)));
    return performance.now() - start;
})()"""


def button(label):
    return f"""[...document.querySelectorAll("button")]
        .find(it => (it.ariaLabel ?? it.textContent) == {json.dumps(label)})"""


def entering(label, value):
    """A script that enters a value in a field."""
    return f"""{{
        const field = [...document.querySelectorAll("label")]
            .find(it => it.textContent == {json.dumps(label)}).control;
        field.value = {json.dumps(value)};
        for (const name of ["input", "change"]) field.dispatchEvent(new Event(name, {{ bubbles: true }}));
    }}"""


def saved(sample):
    """A script that gives a recording's saved work, as text."""
    entries = f"JSON.parse(localStorage.getItem('{WORK_KEY}'))?.edited"
    return f"JSON.stringify(new Map({entries}).get('{sample}') ?? null)"


class Browser:
    """Chromium, which is closed at the end of a `with`."""

    def __init__(self, profile):
        flags = ["--headless", "--remote-debugging-pipe", f"--user-data-dir={profile}"]
        if os.geteuid() == 0:
            flags.append("--no-sandbox")  # Chromium won't start as root without this.
        self.process = subprocess.Popen(
            ["sh", "-c", 'exec "$@" 3<&0 4>&1 >/dev/null 2>&1', "sh", CHROMIUM, *flags],
            stdin=subprocess.PIPE,
            stdout=subprocess.PIPE,
            start_new_session=True,
        )

    def __enter__(self):
        return self

    def __exit__(self, *_):
        # It quits when its pipe is closed, unless a test has failed and left it stuck.
        self.process.stdin.close()
        try:
            self.process.wait(10)
        except subprocess.TimeoutExpired:
            self.kill()

    def kill(self):
        os.killpg(self.process.pid, signal.SIGKILL)
        self.process.wait()


class Tab:
    """The page, driven over Chromium's debugging pipes."""

    def __init__(self, browser, address):
        self.browser, self.address, self.session = browser, address, {}
        target = self.call("Target.createTarget", url=address)["targetId"]
        self.session = self.call("Target.attachToTarget", targetId=target, flatten=True)

    def send(self, method, **params):
        """Doesn't wait for the reply."""
        request = {"id": next(CALL_IDS), "method": method, "params": params, **self.session}
        self.browser.process.stdin.write(json.dumps(request).encode() + b"\0")
        self.browser.process.stdin.flush()
        return request["id"]

    def call(self, method, **params):
        id = self.send(method, **params)
        while True:
            reply = json.loads(b"".join(iter(self.read_byte, b"\0")))
            if reply.get("id") == id:
                return reply.get("result", {})

    def read_byte(self):
        byte = self.browser.process.stdout.read(1)
        assert byte, "Chromium stopped"
        return byte

    def run(self, script):
        reply = self.call("Runtime.evaluate", expression=script, awaitPromise=True)
        return reply.get("result", {}).get("value")

    def expect(self, script, wanted):
        deadline = time.monotonic() + 30
        while (found := self.run(script)) != wanted:
            assert time.monotonic() < deadline, f"expected {wanted}, and found {found}"
            time.sleep(0.05)

    def press(self, label):
        self.expect(f"{button(label)}?.disabled", False)
        self.run(f"{button(label)}.click()")

    def choose(self, title):
        self.press("Choose a recording")
        self.press(title)

    def open_another(self):
        other = Tab(self.browser, self.address)
        other.expect(f"{VERDICT} != null", True)
        return other

    def reload(self, after=""):
        self.run(f"{after}; window.isOld = true; location.reload()")
        self.expect(f"!window.isOld && {VERDICT} != null", True)


@contextlib.contextmanager
def tab_with_work(address, work, key=WORK_KEY):
    """A tab of a new browser, in which this work has been saved."""
    with tempfile.TemporaryDirectory(ignore_cleanup_errors=True) as profile, Browser(profile) as browser:
        tab = Tab(browser, address)
        tab.expect(VERDICT, "1 of 5 fields safe on all 300 frames")
        tab.run(f"localStorage.setItem('{key}', {json.dumps(work)})")
        tab.reload()
        yield tab


def serve_site(files=http.server.SimpleHTTPRequestHandler):
    """Returns its address."""
    handler = functools.partial(files, directory=os.environ["SITE"])
    server = http.server.ThreadingHTTPServer(("127.0.0.1", 0), handler)
    threading.Thread(target=server.serve_forever, daemon=True).start()
    return f"http://127.0.0.1:{server.server_port}/"
