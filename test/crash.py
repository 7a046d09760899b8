#!/usr/bin/env python3
"""Kills Chromium after some edits, and expects to find them all when it's started again.

A page test can't do this, since its browser never loses what it has stored.
"""
import tempfile
import time

from support.chromium import ADD_MASK, COUNT_MASKS, Browser, Tab, serve_site

address = serve_site()

with tempfile.TemporaryDirectory(ignore_cleanup_errors=True) as profile:
    with Browser(profile) as browser:
        tab = Tab(browser, address)

        # Chromium writes its local storage 5 seconds after a change, and then not for a minute.
        for count in (5, 6):
            tab.expect(COUNT_MASKS, count)
            tab.run(ADD_MASK)
            time.sleep(8)
        tab.expect(COUNT_MASKS, 7)
        browser.kill()

    with Browser(profile) as browser:
        Tab(browser, address).expect(COUNT_MASKS, 7)
