#!/usr/bin/env python3
"""Holds one tab up around each kind of edit, while another saves, and expects to keep that work."""
import contextlib
import http.server
import json
import threading
import time

from support.chromium import (
    ADD_MASK, COUNT_MASKS, HAS_WARNING, IS_REFUSED, NO_WORK, WORK_KEY, button, entering, saved,
    serve_site, tab_with_work,
)

TITLES = {"refund": "Refunding an order", "api_key": "Rotating an API key"}

# The buttons that lead to each edit, and the edit.
EDITS = {
    "Fix all": (["Leaks"], f"{button('Fix all')}.click()"),
    "a new mask": ([], ADD_MASK),
    "two edits at once": ([], f"{ADD_MASK}; {ADD_MASK}"),
    "a keyframe": (["Select Phone mask"], entering("X", 300)),
    "a length": (["Recording"], entering("Length", 400)),
    "a row": (["Recording", "Edit Notice"], f"{button('Add row')}.click()"),
    "Undo": ([], f"{button('Undo')}.click()"),
    "starting over": (
        ["Choose a recording", "Start this recording over"], f"{button('Start over')}.click()",
    ),
}

# A tab that waits for this reply can do nothing else, as in an edit that takes that long.
HOLD = """{ const wait = new XMLHttpRequest(); wait.open("GET", "/hold", false); wait.send() }"""

# Tells the page that it's being left, and notes whether it had the browser ask.
LEAVE = 'window.asks = !dispatchEvent(new Event("beforeunload", { cancelable: true }))'

is_held, is_released = threading.Event(), threading.Event()


class FilesAndHold(http.server.SimpleHTTPRequestHandler):
    def do_GET(self):
        if self.path != "/hold":
            return super().do_GET()
        is_held.set()
        is_released.wait(30)
        self.send_response(204)
        self.end_headers()


@contextlib.contextmanager
def held_up(tab, script):
    is_held.clear()
    is_released.clear()
    tab.send("Runtime.evaluate", expression=script)
    assert is_held.wait(30)
    yield
    is_released.set()


def add_mask(tab, sample):
    """Returns the recording's work, once that's saved."""
    count = tab.run(COUNT_MASKS) + 1
    tab.run(ADD_MASK)
    tab.expect(f"JSON.parse({saved(sample)})?.masks.length", count)
    return tab.run(saved(sample))


def press_m(tab):
    tab.send("Input.dispatchKeyEvent", type="keyDown", key="m", code="KeyM")


def start_afresh(busy, other):
    """Clears the work, and adds a sixth mask to the refund for Undo to take. Returns its work."""
    busy.run(f"localStorage.setItem('{WORK_KEY}', '{NO_WORK}')")
    busy.reload()
    work = add_mask(busy, "refund")
    other.expect(COUNT_MASKS, 6)
    return work


def try_edit(busy, other, steps, script, sample, meanwhile=lambda: None):
    before = start_afresh(busy, other)
    for label in steps:
        busy.press(label)

    with held_up(busy, script):
        meanwhile()
        other.choose(TITLES[sample])
        for _ in range(3):
            kept = add_mask(other, sample)
        other.choose(TITLES["refund"])

    busy.expect(f"{saved('refund')} != {json.dumps(before)}", True)
    if sample == "refund":
        busy.expect(IS_REFUSED, True)
        assert busy.run(f"{button('Undo')}.disabled")
    else:
        assert not busy.run(HAS_WARNING)
    busy.reload()
    for tab in [busy, other]:
        assert tab.run(saved(sample)) == kept
    assert not other.run(HAS_WARNING)


def slow_edits_erase_nothing(busy, other):
    for sample in TITLES:
        for name, (steps, edit) in EDITS.items():
            print(f"{name} takes long, while the other tab edits {sample}")
            try_edit(busy, other, steps, f"{HOLD}; {edit}", sample)


def a_key_pressed_while_held_up_erases_nothing(busy, other):
    for sample in TITLES:
        try_edit(busy, other, [], HOLD, sample, meanwhile=lambda: press_m(busy))


def an_edit_that_is_slow_to_draw_erases_nothing(busy, other):
    try_edit(busy, other, [], f"requestAnimationFrame(() => {{ {ADD_MASK}; {HOLD} }})", "api_key")


def a_quick_edit_outlasts_a_reload_at_once(busy, other):
    start_afresh(busy, other)
    busy.press("Masks")
    busy.reload(after=f"{button('Add mask')}.click()")
    assert busy.run(COUNT_MASKS) == 7


def try_leaving(busy, other, script, meanwhile=lambda: None):
    """The busy tab adds a mask, and is left straight after it was held up."""
    other.choose(TITLES["api_key"])
    with held_up(busy, script):
        meanwhile()
        kept = add_mask(other, "api_key")
        time.sleep(0.2)
    other.expect(f"JSON.parse({saved('refund')}).masks.length", 7)
    assert busy.run("window.asks")
    assert other.run(saved("api_key")) == kept


def leaving_after_a_slow_edit_asks_first(busy, other):
    start_afresh(busy, other)
    busy.press("Masks")
    try_leaving(busy, other, f"{button('Add mask')}.click(); {HOLD}; {LEAVE}")


def leaving_after_a_key_pressed_while_held_up_asks_first(busy, other):
    start_afresh(busy, other)
    busy.run(f"addEventListener('keydown', () => {{ {LEAVE} }}, {{ once: true }})")
    try_leaving(busy, other, HOLD, meanwhile=lambda: press_m(busy))


address = serve_site(FilesAndHold)
for scenario in [
    slow_edits_erase_nothing,
    a_key_pressed_while_held_up_erases_nothing,
    an_edit_that_is_slow_to_draw_erases_nothing,
    a_quick_edit_outlasts_a_reload_at_once,
    leaving_after_a_slow_edit_asks_first,
    leaving_after_a_key_pressed_while_held_up_asks_first,
]:
    print(scenario.__name__)
    with tab_with_work(address, NO_WORK) as busy:
        other = busy.open_another()
        busy.call("Page.bringToFront")
        scenario(busy, other)
