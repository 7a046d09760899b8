"""A minute of six windows that cross the screen, whose masks have a keyframe on most frames."""
import contextlib
import json

from chromium import COUNT_LEAKS, COUNT_MASKS, WORK_KEY, entering, tab_with_work

WHOLE = {"first": 0, "last": 1799}


def saved_work():
    windows, masks = [], []
    for at, rows in enumerate([4, 4, 3, 3, 3, 3]):
        left, top = 300 * (at % 3), 250 * (at // 3)
        stops = [(0, left, top), (1799, 650 - left, 330 - top)]
        poses = [{"frame": frame, "value": {"x": x, "y": y, "scroll": 0}} for frame, x, y in stops]
        windows.append({
            "id": at + 1, "title": f"Window {at + 1}", "look": "form", "width": 280, "height": 200,
            "rows": [
                {"label": f"Field {row + 1}", "value": "Stand-in value", "is_private": True}
                for row in range(rows)
            ],
            "span": WHOLE, "path": {"keys": poses}, "marks": [],
        })
        for row in range(rows):
            keys = [{"frame": frame, "value": box(x + 108, y + 40 + 36 * row)} for frame, x, y in stops]
            masks.append({"id": len(masks) + 1, "name": "Mask", "span": WHOLE, "path": {"keys": keys}})
    recording = {"title": "The long recording", "frames": 1800, "windows": windows}
    return json.dumps({"edited": [["refund", {"recording": recording, "masks": masks}]]})


def box(left, top):
    return {"left": left, "top": top, "right": left + 146, "bottom": top + 32}


def cut_and_restore(tab):
    """Sets the length to 1799 and back, which adds the keyframes, and waits for each save."""
    tab.press("Recording")
    for frames in [1799, 1800]:
        tab.run(entering("Length", frames))
        tab.expect(f"""localStorage.getItem('{WORK_KEY}').includes('"frames":{frames},')""", True)
    tab.press("Leaks")


@contextlib.contextmanager
def tab_with_cut_recording(address):
    with tab_with_work(address, saved_work()) as tab:
        cut_and_restore(tab)
        tab.expect(COUNT_MASKS, 20)
        tab.expect(COUNT_LEAKS, 144)
        yield tab
