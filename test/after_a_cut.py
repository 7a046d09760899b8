#!/usr/bin/env python3
"""Times Fix all in the built page, before and after a change of length has added keyframes."""
import json
import time

from support.chromium import (
    COUNT_LEAKS, COUNT_MASKS, FIX_ALL, VERDICT, WORK_KEY, serve_site, tab_with_work,
)
from support.cutting import cut_and_restore, tab_with_cut_recording
from support.recordings import crossing_windows, random_windows

# The owner's machine took 1.4 seconds before the change, and has to take under five after it. A
# faster one could meet the five and still be too slow for that.
MOST_SLOWDOWN = 5 / 1.4


def saved_masks(tab):
    work = json.loads(tab.run(f"localStorage.getItem('{WORK_KEY}')"))
    return {mask["id"]: mask for mask in work["edited"][0][1]["masks"]}


def boxes(mask):
    """Its left, top, right and bottom on each frame from its first keyframe to its last."""
    keys = [(key["frame"], key["value"]) for key in mask["path"]["keys"]]
    for (first, start), (last, end) in zip(keys, keys[1:]):
        for frame in range(first, last + (last == keys[-1][0])):
            yield [
                start[edge] + sign * (sign * (end[edge] - start[edge]) * (frame - first) // (last - first))
                for edge, sign in [("left", 1), ("top", 1), ("right", -1), ("bottom", -1)]
            ]


def fix_all(tab):
    """Returns the processor's seconds, which other programs hardly change."""
    def busy_time():
        metrics = tab.call("Performance.getMetrics")["metrics"]
        return next(metric["value"] for metric in metrics if metric["name"] == "TaskDuration")

    tab.call("Performance.enable", timeDomain="threadTicks")
    leaks, start = tab.run(COUNT_LEAKS), busy_time()
    seconds = tab.run(FIX_ALL) / 1000
    busy = busy_time() - start
    print(f"Fix all closed {leaks} leaks in {seconds:.2f} s, and was busy for {busy:.2f} s")
    assert seconds < 5
    tab.expect(f"document.body.textContent.includes('Closed {leaks} leaks.')", True)
    tab.expect(VERDICT, "20 of 20 fields safe on all 1800 frames")
    return busy


def fix_all_after_a_cut(tab, uncut):
    """The best of three tries counts, since a core is slower while its neighbor is busy."""
    for _ in range(3):
        if fix_all(tab) < MOST_SLOWDOWN * uncut:
            return
        tab.press("Undo")
        time.sleep(2)
    raise AssertionError("the cut made Fix all too slow")


def check_crossing_windows(address):
    with tab_with_work(address, crossing_windows()) as tab:
        uncut = fix_all(tab)

    with tab_with_cut_recording(address) as tab:
        before = saved_masks(tab)
        fix_all_after_a_cut(tab, uncut)
        after = saved_masks(tab)
        for id, mask in before.items():
            assert after[id]["span"] == mask["span"]
            # The last keyframes are on frame 1798 or 1799, after which a mask stands still.
            old, new = (list(boxes(it)) for it in [mask, after[id]])
            for was, now in zip((old + old[-1:])[:1800], (new + new[-1:])[:1800], strict=True):
                assert now[0] <= was[0] and now[1] <= was[1] and now[2] >= was[2] and now[3] >= was[3]

        tab.press("Undo")
        tab.expect(COUNT_LEAKS, 144)
        assert tab.run(COUNT_MASKS) == 20


def check_random_windows(address, moves):
    """Their last move runs to the end, so that a cut falls in the middle of it."""
    pick_frames = lambda rng: [0, *rng.sample(range(1, 600), moves - 1), 1799]
    with tab_with_work(address, random_windows(moves, True, pick_frames)) as tab:
        uncut = fix_all(tab)
        tab.press("Undo")
        cut_and_restore(tab)
        assert sum(len(mask["path"]["keys"]) for mask in saved_masks(tab).values()) > 10_000
        fix_all_after_a_cut(tab, uncut)


address = serve_site()
check_crossing_windows(address)
for moves in [1, 3, 30]:
    check_random_windows(address, moves)
