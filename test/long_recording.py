#!/usr/bin/env python3
"""Times Fix all in the built page, on a minute of six busy windows with twenty private fields.

Then it exports those masks in each format, for the largest video.
"""
import json
import tempfile
import time

from busy_recording import saved_work
from chromium import FIX_ALL, VERDICT, browser_that_crashes, serve_site

# The end of the file that's downloaded, for a format and a size.
EXPORT = """(async (format, size) => {
    const press = async label => {
        [...document.querySelectorAll("button")].find(it => it.textContent == label).click();
        await new Promise(done => requestAnimationFrame(() => setTimeout(done)));
    };
    await press("Export");
    await press(format);
    document.querySelectorAll(".export input").forEach((field, at) => {
        field.value = size[at];
        field.dispatchEvent(new Event("input", { bubbles: true }));
    });
    let file;
    URL.createObjectURL = blob => (file = blob, "");
    HTMLAnchorElement.prototype.click = () => {};
    await press("Download");
    await press("Close");
    return (await file.text()).trim().split("\\n").slice(-20).join("\\n");
})"""


def check_exports(tab):
    def end_of_file(format, size):
        return tab.run(f"{EXPORT}({json.dumps(format)}, {size})")

    last_row = end_of_file("CSV", [960, 540]).splitlines()[-1]
    x, y, width, height = (4 * int(cell) for cell in last_row.split(",")[-4:])
    for format, box in [
        ("JSON", f'"x":{x},"y":{y},"width":{width},"height":{height}}}'),
        ("CSV", f",{x},{y},{width},{height}"),
        ("FFmpeg", f"x={x}:y={y}:w={width}:h={height}:"),
    ]:
        start = time.monotonic()
        assert box in "".join(end_of_file(format, [3840, 2160]).split())
        print(f"Exporting {format} at 3840 by 2160 took {time.monotonic() - start:.2f} s")


def time_fix_all(address, work):
    with tempfile.TemporaryDirectory(ignore_cleanup_errors=True) as profile:
        with browser_that_crashes(profile, address) as tab:
            tab.expect(VERDICT, "1 of 5 fields safe on all 300 frames")
            tab.run(f"localStorage.setItem('work', {json.dumps(work)}); location.reload()")
            tab.expect(f"{VERDICT}.endsWith('of 20 fields safe on all 1800 frames')", True)
            took = tab.run(FIX_ALL)
            tab.expect(VERDICT, "20 of 20 fields safe on all 1800 frames")
            check_exports(tab)
            return took / 1000


address = serve_site()
for seed, has_masks in enumerate([False, True]):
    seconds = time_fix_all(address, saved_work(seed, has_masks))
    print(f"Fix all took {seconds:.2f} s, {'with' if has_masks else 'without'} masks to stretch")
    assert seconds < 5
