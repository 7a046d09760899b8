"""Cuts a recording in the page, which gives its masks a keyframe on most frames."""
import contextlib

from .chromium import COUNT_LEAKS, COUNT_MASKS, WORK_KEY, entering, tab_with_work
from .recordings import crossing_windows


def cut_and_restore(tab):
    """Sets the length to 1799 and back, which adds the keyframes, and waits for each save."""
    tab.press("Recording")
    for frames in [1799, 1800]:
        tab.run(entering("Length", frames))
        tab.expect(f"""localStorage.getItem('{WORK_KEY}').includes('"frames":{frames},')""", True)
    tab.press("Leaks")


@contextlib.contextmanager
def tab_with_cut_recording(address):
    with tab_with_work(address, crossing_windows()) as tab:
        cut_and_restore(tab)
        tab.expect(COUNT_MASKS, 20)
        tab.expect(COUNT_LEAKS, 144)
        yield tab
