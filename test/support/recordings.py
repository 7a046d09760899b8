"""Saved work for the scripts. Each recording is a minute of six windows and twenty private fields."""
import json
import random

WHOLE = {"first": 0, "last": 1799}
PRIVATE_COUNTS = [4, 4, 3, 3, 3, 3]


def row(label, value, is_private):
    return {"label": label, "value": value, "is_private": is_private}


def window(id, width, height, rows, poses, marks):
    """Each pose is a frame, an x, a y and a scroll."""
    keys = [{"frame": frame, "value": {"x": x, "y": y, "scroll": scroll}} for frame, x, y, scroll in poses]
    return {
        "id": id, "title": f"Window {id}", "look": "form", "width": width, "height": height,
        "rows": rows, "span": WHOLE, "path": {"keys": keys}, "marks": marks,
    }


def hasty_mask(id, window, at, width):
    """It's right for a row on the window's keyframes, and leaks twice between each two."""
    keys = []
    for key in window["path"]["keys"]:
        pose = key["value"]
        left, top = pose["x"] + 108, pose["y"] + 40 + 36 * at - pose["scroll"]
        box = {"left": left, "top": top, "right": left + width, "bottom": top + 32}
        keys.append({"frame": key["frame"], "value": box})
    return {"id": id, "name": "Mask", "span": WHOLE, "path": {"keys": keys}}


def private_rows(windows):
    return [(it, at) for it in windows for at, row in enumerate(it["rows"]) if row["is_private"]]


def saved_work(title, windows, masks):
    """It takes the refund's place, since that's what a new browser opens."""
    recording = {"title": title, "frames": 1800, "windows": windows}
    return json.dumps({"edited": [["refund", {"recording": recording, "masks": masks}]]})


def crossing_windows():
    """Each window crosses the screen in one move that lasts the whole minute."""
    windows = []
    for at, count in enumerate(PRIVATE_COUNTS):
        left, top = 300 * (at % 3), 250 * (at // 3)
        rows = [row(f"Field {number + 1}", "Stand-in value", True) for number in range(count)]
        poses = [(0, left, top, 0), (1799, 650 - left, 330 - top, 0)]
        windows.append(window(at + 1, 280, 200, rows, poses, marks=[]))
    masks = [hasty_mask(id, it, at, 146) for id, (it, at) in enumerate(private_rows(windows), 1)]
    return saved_work("Crossing windows", windows, masks)


def random_windows(seed, has_masks, pick_frames=lambda rng: rng.sample(range(1800), 6)):
    """The windows move, scroll and come to the front at random."""
    rng = random.Random(seed)
    windows = []
    for id, count in enumerate(PRIVATE_COUNTS, 1):
        rows = [row(f"Row {at}", "x" * rng.randint(10, 24), at in [1, 3, 5, 7][:count]) for at in range(14)]
        poses = [
            (frame, rng.randint(0, 560), rng.randint(0, 240), rng.randint(0, 150))
            for frame in sorted(pick_frames(rng))
        ]
        windows.append(window(id, 400, 300, rows, poses, marks=sorted(rng.sample(range(1800), 4))))
    masks = [hasty_mask(it["id"] * 100 + at, it, at, 236) for it, at in private_rows(windows)]
    return saved_work("Random windows", windows, masks if has_masks else [])
