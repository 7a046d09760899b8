#!/usr/bin/env python3
"""Kills Chromium after some edits, and expects to find them all when it's started again.

A page test can't do this, since its browser never loses what it has stored.
"""
import tempfile
import time

from chromium import ADD_MASK, COUNT_MASKS, browser_that_crashes, serve_site

address = serve_site()

with tempfile.TemporaryDirectory(ignore_cleanup_errors=True) as profile:
    with browser_that_crashes(profile, address) as tab:
        # Chromium writes its local storage 5 seconds after a change, and then not for a minute.
        for count in (5, 6):
            tab.expect(COUNT_MASKS, count)
            tab.run(ADD_MASK)
            time.sleep(8)
        tab.expect(COUNT_MASKS, 7)

    with browser_that_crashes(profile, address) as tab:
        tab.expect(COUNT_MASKS, 7)
