#!/usr/bin/env python3
"""Times Fix all in the built page, on a minute of six random windows with twenty private fields.

Then it exports those masks in each format, for the largest video.
"""
import time

from support.chromium import EARLIER_WORK_KEY, FIX_ALL, VERDICT, entering, serve_site, tab_with_work
from support.recordings import random_windows

KEEP_DOWNLOADS = """
    URL.createObjectURL = blob => (window.downloaded = blob, "");
    HTMLAnchorElement.prototype.click = () => {};
"""
END_OF_DOWNLOAD = """downloaded.text().then(text => text.trim().split("\\n").slice(-20).join("\\n"))"""


def end_of_export(tab, format, width, height):
    tab.run("window.downloaded = null")
    tab.press("Export")
    tab.press(format)
    tab.run(entering("Video width", width))
    tab.run(entering("Video height", height))
    tab.press("Download")
    tab.press("Close")
    return tab.run(END_OF_DOWNLOAD)


def check_exports(tab):
    tab.run(KEEP_DOWNLOADS)
    last_row = end_of_export(tab, "CSV", 960, 540).splitlines()[-1]
    x, y, width, height = (4 * int(cell) for cell in last_row.split(",")[-4:])
    for format, box in [
        ("JSON", f'"x":{x},"y":{y},"width":{width},"height":{height}}}'),
        ("CSV", f",{x},{y},{width},{height}"),
        ("FFmpeg", f"x={x}:y={y}:w={width}:h={height}:"),
    ]:
        start = time.monotonic()
        assert box in "".join(end_of_export(tab, format, 3840, 2160).split())
        print(f"Exporting {format} at 3840 by 2160 took {time.monotonic() - start:.2f} s")


def time_fix_all(address, work):
    # The work is where an earlier release would have left it, which only this script tries.
    with tab_with_work(address, work, EARLIER_WORK_KEY) as tab:
        tab.expect(f"{VERDICT}.endsWith('of 20 fields safe on all 1800 frames')", True)
        took = tab.run(FIX_ALL)
        tab.expect(VERDICT, "20 of 20 fields safe on all 1800 frames")
        check_exports(tab)
        return took / 1000


address = serve_site()
for seed, has_masks in enumerate([False, True]):
    seconds = time_fix_all(address, random_windows(seed, has_masks))
    print(f"Fix all took {seconds:.2f} s, {'with' if has_masks else 'without'} masks to stretch")
    assert seconds < 5
