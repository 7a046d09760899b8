"""A minute of six windows that move, scroll and come to the front at random."""
import json
import random

WHOLE = {"first": 0, "last": 1799}


def busy_window(rng, id, private_rows, pick_frames):
    rows = [
        {"label": f"Row {at}", "value": "x" * rng.randint(10, 24), "is_private": at in private_rows}
        for at in range(14)
    ]
    keys = [
        {
            "frame": frame,
            "value": {"x": rng.randint(0, 560), "y": rng.randint(0, 240), "scroll": rng.randint(0, 150)},
        }
        for frame in sorted(pick_frames(rng))
    ]
    return {
        "id": id, "title": f"Window {id}", "look": "form", "width": 400, "height": 300,
        "rows": rows, "span": WHOLE, "path": {"keys": keys},
        "marks": sorted(rng.sample(range(1800), 4)),
    }


def hasty_mask(window, row):
    """It's right on the window's keyframes, and leaks twice between each two."""
    keys = []
    for key in window["path"]["keys"]:
        pose = key["value"]
        left, top = pose["x"] + 108, pose["y"] + 40 + 36 * row - pose["scroll"]
        box = {"left": left, "top": top, "right": left + 236, "bottom": top + 32}
        keys.append({"frame": key["frame"], "value": box})
    return {"id": window["id"] * 100 + row, "name": "Mask", "span": WHOLE, "path": {"keys": keys}}


def saved_work(seed, has_masks, pick_frames=lambda rng: rng.sample(range(1800), 6)):
    rng = random.Random(seed)
    private = [[1, 3, 5, 7]] * 2 + [[1, 3, 5]] * 4
    windows = [busy_window(rng, at + 1, rows, pick_frames) for at, rows in enumerate(private)]
    masks = [hasty_mask(window, row) for window, rows in zip(windows, private) for row in rows]
    recording = {"title": "A long one", "frames": 1800, "windows": windows}
    project = {"recording": recording, "masks": masks if has_masks else []}
    return json.dumps({"edited": [["refund", project]]})
