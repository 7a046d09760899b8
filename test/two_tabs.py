#!/usr/bin/env python3
"""Saves an edit in one tab while another is busy with Fix all, and expects to keep it.

A page test can't do this, since its tabs take turns.
"""
import contextlib
import time

from support.chromium import (
    ADD_MASK, COUNT_LEAKS, COUNT_MASKS, HAS_WARNING, IS_REFUSED, VERDICT, button, serve_site,
)
from support.cutting import tab_with_cut_recording


def says_closed(count):
    return f"""document.body.textContent.includes("Closed {count} leaks.")"""


@contextlib.contextmanager
def during_fix_all(tab):
    tab.call("Emulation.setCPUThrottlingRate", rate=3)
    tab.send("Runtime.evaluate", expression=f"{button('Fix all')}.click(); window.endedAt = Date.now()")
    time.sleep(0.2)
    yield
    done_at = time.time() * 1000
    tab.call("Emulation.setCPUThrottlingRate", rate=1)
    assert tab.run("window.endedAt") > done_at, "Fix all ended too soon to try this"


def work_on_another_recording_is_kept(address):
    with tab_with_cut_recording(address) as first:
        second = first.open_another()
        second.choose("Rotating an API key")
        second.run(ADD_MASK)
        time.sleep(1)
        with during_fix_all(first):
            second.run(ADD_MASK)
            second.expect(COUNT_MASKS, 2)

        first.expect(says_closed(144), True)
        time.sleep(1)
        assert second.run(COUNT_MASKS) == 2
        for label, count in [("Undo", 1), ("Redo", 2)]:
            second.press(label)
            second.expect(COUNT_MASKS, count)
        time.sleep(1)
        expect_both_kept(first, second)

        # A tab opens on the recording that was chosen last.
        for tab in [first, second]:
            tab.reload()
        first.choose("Refunding an order")
        expect_both_kept(first, second)


def expect_both_kept(first, second):
    first.expect(VERDICT, "20 of 20 fields safe on all 1800 frames")
    assert (first.run(COUNT_LEAKS), second.run(COUNT_MASKS)) == (0, 2)
    assert not first.run(HAS_WARNING) and not second.run(HAS_WARNING)


def work_on_the_same_recording_is_kept(address):
    with tab_with_cut_recording(address) as first:
        second = first.open_another()
        with during_fix_all(first):
            second.run(ADD_MASK)
            second.expect(COUNT_MASKS, 21)

        first.expect(IS_REFUSED, True)
        assert not first.run(says_closed(144))
        for tab in [first, second]:
            assert tab.run(COUNT_MASKS) == 21
            tab.reload()
            assert tab.run(COUNT_MASKS) == 21

        first.press("Fix all")
        for tab in [first, second]:
            tab.expect(VERDICT, "20 of 20 fields safe on all 1800 frames")
            assert tab.run(f"{button('Select Mask 21')} != null")


address = serve_site()
work_on_another_recording_is_kept(address)
work_on_the_same_recording_is_kept(address)
