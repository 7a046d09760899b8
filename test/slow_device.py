#!/usr/bin/env python3
"""Slows the page down in two ways, and expects an edit to be saved within five seconds anyway."""
from support.chromium import (
    ADD_MASK, COUNT_MASKS, NO_WORK, WORK_KEY, button, saved, serve_site, tab_with_work,
)


def spin(milliseconds):
    return f"for (const end = Date.now() + {milliseconds}; Date.now() < end; );"


def time_a_save(tab):
    """The seconds to save a new mask. The page times it, since a slow tab is slow to answer too."""
    count = tab.run(COUNT_MASKS) + 1
    tab.run(f"""{{
        const set = Storage.prototype.setItem;
        Storage.prototype.setItem = function (key, text) {{
            if (key == "{WORK_KEY}") window.savedAt ??= performance.now();
            set.call(this, key, text);
        }};
        window.editedAt = performance.now();
        {ADD_MASK};
    }}""")
    tab.expect(f"JSON.parse({saved('refund')})?.masks.length", count)
    return tab.run("savedAt - editedAt") / 1000


def an_edit_is_saved_though_every_turn_is_slow(tab):
    # A turn runs two timers, so ten turns in a row take a second.
    tab.run(f"""{{
        const set = setTimeout;
        window.setTimeout = (turn, delay) => set(() => {{ {spin(50)} turn() }}, delay);
    }}""")
    seconds = time_a_save(tab)
    assert 1 < seconds < 5, seconds


def an_edit_is_saved_during_slow_playback(tab):
    tab.run(f"""{{
        window.playedAt = [];
        new MutationObserver(() => {{ playedAt.push(performance.now()); {spin(300)} }}).observe(
            document.querySelector(".clock strong"),
            {{ subtree: true, childList: true, characterData: true }},
        );
    }}""")
    tab.press("Play")
    tab.expect("playedAt.length > 1", True)
    seconds = time_a_save(tab)
    assert seconds < 5, seconds
    assert tab.run("playedAt.filter(time => editedAt < time && time < savedAt).length") == 0
    tab.expect("playedAt.at(-1) > savedAt", True)
    assert tab.run(f"{button('Pause')} != null")


address = serve_site()
for scenario in [an_edit_is_saved_though_every_turn_is_slow, an_edit_is_saved_during_slow_playback]:
    print(scenario.__name__)
    with tab_with_work(address, NO_WORK) as tab:
        scenario(tab)
