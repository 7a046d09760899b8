#!/usr/bin/env python3
"""Holds one tab up around each kind of edit, while another saves, and expects to keep that work."""
import contextlib
import http.server
import json
import threading
import time

from support.chromium import (
    ADD_MASK, COUNT_MASKS, HAS_WARNING, IS_REFUSED, WORK_KEY, button, entering, serve_site,
    tab_with_work,
)

NO_WORK = '{"edited":[]}'
TITLES = {"refund": "Refunding an order", "api_key": "Rotating an API key"}

# The buttons that lead to each edit, and the edit.
EDITS = {
    "Fix all": (["Leaks"], f"{button('Fix all')}.click()"),
    "a new mask": ([], ADD_MASK),
    "two edits at once": ([], f"{ADD_MASK}; {ADD_MASK}"),
    "a keyframe": (["Select Phone mask"], entering("X", 300)),
    "a length": (["Recording"], entering("Length", 400)),
    "a row": (["Recording", "Edit Notice"], f"{button('Add row')}.click()"),
    "Undo": ([], f"{button('Undo')}.click()"),
    "starting over": (
        ["Choose a recording", "Start this recording over"], f"{button('Start over')}.click()",
    ),
}

# A tab that waits for this reply can do nothing else, as in an edit that takes that long.
HOLD = """{ const wait = new XMLHttpRequest(); wait.open("GET", "/hold", false); wait.send() }"""
is_held, is_released = threading.Event(), threading.Event()


class FilesAndHold(http.server.SimpleHTTPRequestHandler):
    def do_GET(self):
        if self.path != "/hold":
            return super().do_GET()
        is_held.set()
        is_released.wait(30)
        self.send_response(204)
        self.end_headers()


@contextlib.contextmanager
def held_up(tab, script):
    is_held.clear()
    is_released.clear()
    tab.send("Runtime.evaluate", expression=script)
    assert is_held.wait(30)
    yield
    is_released.set()


def saved(sample):
    """A script that gives a recording's saved work, as text."""
    entries = f"JSON.parse(localStorage.getItem('{WORK_KEY}'))?.edited"
    return f"JSON.stringify(new Map({entries}).get('{sample}') ?? null)"


def add_mask(tab, sample):
    """Returns the recording's work, once that's saved."""
    count = tab.run(COUNT_MASKS) + 1
    tab.run(ADD_MASK)
    tab.expect(f"JSON.parse({saved(sample)})?.masks.length", count)
    return tab.run(saved(sample))


def spin(milliseconds):
    return f"for (const end = Date.now() + {milliseconds}; Date.now() < end; );"


def time_a_save(tab):
    """The seconds to save a new mask. The page times it, since a slow tab is slow to answer too."""
    count = tab.run(COUNT_MASKS) + 1
    tab.run(f"""{{
        const set = Storage.prototype.setItem;
        Storage.prototype.setItem = function (key, text) {{
            if (key == "{WORK_KEY}") window.savedAt ??= performance.now();
            set.call(this, key, text);
        }};
        window.editedAt = performance.now();
        {ADD_MASK};
    }}""")
    tab.expect(f"JSON.parse({saved('refund')}).masks.length", count)
    return tab.run("savedAt - editedAt") / 1000


def try_edit(busy, other, steps, script, sample, meanwhile=lambda: None):
    busy.run(f"localStorage.setItem('{WORK_KEY}', '{NO_WORK}')")
    busy.reload()
    before = add_mask(busy, "refund")
    other.expect(COUNT_MASKS, 6)
    for label in steps:
        busy.press(label)

    with held_up(busy, script):
        meanwhile()
        other.choose(TITLES[sample])
        for _ in range(3):
            kept = add_mask(other, sample)
        other.choose(TITLES["refund"])

    busy.expect(f"{saved('refund')} != {json.dumps(before)}", True)
    if sample == "refund":
        busy.expect(IS_REFUSED, True)
        assert busy.run(f"{button('Undo')}.disabled")
    else:
        assert not busy.run(HAS_WARNING)
    busy.reload()
    for tab in [busy, other]:
        assert tab.run(saved(sample)) == kept
    assert not other.run(HAS_WARNING)


with tab_with_work(serve_site(FilesAndHold), NO_WORK) as busy:
    other = busy.open_another()
    busy.call("Page.bringToFront")
    press_key = lambda: busy.send("Input.dispatchKeyEvent", type="keyDown", key="m", code="KeyM")
    for sample in TITLES:
        for name, (steps, edit) in EDITS.items():
            print(f"{name} takes long, while the other tab edits {sample}")
            try_edit(busy, other, steps, f"{HOLD}; {edit}", sample)

        print(f"a key is pressed in a tab that's held up, while the other edits {sample}")
        try_edit(busy, other, [], HOLD, sample, meanwhile=press_key)

    print("an edit takes long to draw, while the other tab edits api_key")
    try_edit(busy, other, [], f"requestAnimationFrame(() => {{ {ADD_MASK}; {HOLD} }})", "api_key")

    print("a quick edit outlasts a reload that follows at once")
    count = busy.run(COUNT_MASKS)
    busy.press("Masks")
    busy.reload(after=f"{button('Add mask')}.click()")
    assert busy.run(COUNT_MASKS) == count + 1

    print("a tab that's left straight after it was held up asks first, and erases nothing")
    leave = 'window.asks = !dispatchEvent(new Event("beforeunload", { cancelable: true }))'
    other.choose(TITLES["api_key"])
    busy.press("Masks")
    with held_up(busy, f"{button('Add mask')}.click(); {HOLD}; {leave}"):
        kept = add_mask(other, "api_key")
        time.sleep(0.2)
    assert busy.run("window.asks")
    other.expect(f"JSON.parse({saved('refund')}).masks.length", count + 2)
    assert other.run(saved("api_key")) == kept

    print("so does one whose key was pressed while it was held up")
    busy.run(f"addEventListener('keydown', () => {{ {leave} }}, {{ once: true }}); window.asks = false")
    with held_up(busy, HOLD):
        press_key()
        kept = add_mask(other, "api_key")
        time.sleep(0.2)
    other.expect(f"JSON.parse({saved('refund')}).masks.length", count + 3)
    assert busy.run("window.asks") and other.run(saved("api_key")) == kept

    print("an edit is saved soon in a tab that's slow at every turn")
    # A turn runs two timers, so ten turns in a row take a second.
    busy.run(f"""{{
        const set = setTimeout;
        window.setTimeout = (turn, delay) => set(() => {{ {spin(50)} turn() }}, delay);
    }}""")
    seconds = time_a_save(busy)
    assert 1 < seconds < 5, seconds
    busy.reload()
    busy.choose(TITLES["refund"])

    print("an edit is saved while a recording plays, however slow its frames are")
    busy.run(f"""{{
        window.playedAt = [];
        new MutationObserver(() => {{ playedAt.push(performance.now()); {spin(300)} }}).observe(
            document.querySelector(".clock strong"),
            {{ subtree: true, childList: true, characterData: true }},
        );
    }}""")
    busy.press("Play")
    busy.expect("playedAt.length > 1", True)
    seconds = time_a_save(busy)
    assert seconds < 5, seconds
    assert busy.run("playedAt.filter(time => editedAt < time && time < savedAt).length") == 0
    busy.expect("playedAt.at(-1) > savedAt", True)
    assert busy.run(f"{button('Pause')} != null")
