#!/usr/bin/env -S python3 -B
"""Uses the built page while its list is out of date, since a page test always waits for the list."""
import contextlib
import time

from chromium import give_up_after, open_tab, wait_for

# The search pauses on a timer, so it gets no further while the page's timers are held.
HOLD_TIMERS = """{
  const { setTimeout } = window, held = []
  window.setTimeout = (work, ms, ...rest) => setTimeout(() => held.push(() => work(...rest)), ms)
  window.release = () => {
    window.setTimeout = setTimeout
    held.push = work => work()
    held.forEach(work => work())
  }
}"""

NOTE_DOWNLOADS = """
  window.downloads = []
  HTMLAnchorElement.prototype.click = function () { downloads.push(this.download) }
"""

OPEN_ROW = "tr:has([aria-current=true]) :is(.row-link, .shift, .picked)"


def texts(tab, selector):
    return tab.evaluate(f"[...document.querySelectorAll('{selector}')].map(it => it.textContent)")


@contextlib.contextmanager
def lagging(tab, field, text):
    tab.wait_for_list()
    listed = texts(tab, ".count, .points")

    # A search that follows straight on from a pause could finish without another.
    time.sleep(0.1)
    tab.evaluate(HOLD_TIMERS)
    tab.type(field, text)
    yield
    assert texts(tab, ".out-of-date") == ["Out of date. Searching…"]
    assert texts(tab, ".count, .points") == listed
    tab.evaluate("release()")
    tab.wait_for_list()
    assert texts(tab, ".out-of-date") == []


def a_star_and_a_download_are_for_the_song_on_the_screen():
    with open_tab(rate=48_000) as tab:
        tab.click("Tundra Pump")
        tab.evaluate(NOTE_DOWNLOADS)
        with lagging(tab, "Chords", "Cm Ab Eb Bb"):
            assert texts(tab, OPEN_ROW) == ["Tundra Pump", "−2 st"]
            tab.click("Download MIDI")
            tab.click("Star Tundra Pump")
        assert tab.evaluate("downloads") == ["Tundra Pump, 96 BPM, 1 st.mid"]
        assert texts(tab, OPEN_ROW) == ["Tundra Pump", "+1 st", "your pick"]

        with lagging(tab, "Pitch limit", "0"):
            tab.click("Download MIDI")
            tab.click("Double time, +2 st: 8 clashes")
        assert tab.evaluate("downloads")[1:] == ["Tundra Pump, 96 BPM, 0 st.mid"]
        with lagging(tab, "Pitch limit", "3"):
            pass
        assert texts(tab, OPEN_ROW) == ["Tundra Pump", "+1 st", "your pick"]


def a_loop_that_has_left_the_limits_is_not_played_starred_or_downloaded():
    with open_tab(rate=48_000) as tab:
        tab.click("Juniper Octaves")
        tab.evaluate(NOTE_DOWNLOADS)
        with lagging(tab, "Stretch limit", "4"):
            for name in ["Audition Juniper Octaves", "Star Juniper Octaves", "Download MIDI"]:
                tab.click(name)
        assert texts(tab, ".play") == ["Play"] and texts(tab, ".finalist") == []
        assert tab.evaluate("downloads") == []


def the_sound_keeps_to_the_limits_without_waiting_for_the_list():
    for is_layer in [False, True]:
        with open_tab(rate=48_000) as tab:
            for name in ["With chords", "Audition Cedar Offbeat"]:
                tab.click(name)
            if is_layer:
                for name in ["Star this loop", "Layer Cedar Offbeat", "Drums", "Lunar Backbeat"]:
                    tab.click(name)
            tab.listen(0.1)

            # It has these notes as written, and none of them at its best, which is −1 st.
            with lagging(tab, "Pitch limit", "0"):
                written = {"F2", "F3", "G2", "G3"}
                wait_for("a note as written", lambda: written & set(texts(tab, ".meter i")))


def play_waits_for_the_new_top_result():
    with open_tab(rate=48_000) as tab:
        tab.type("Tempo", "100")
        with lagging(tab, "Chords", "D C G G"):
            tab.click("Play")
            assert texts(tab, "h2") != ["Slate Octaves"]
            time.sleep(1)
            assert tab.seconds_recorded() == 0
        tab.listen(0.1)
        tab.click("Drums")
        assert texts(tab, "h2") == ["Slate Octaves"]


give_up_after(seconds=240)
a_star_and_a_download_are_for_the_song_on_the_screen()
a_loop_that_has_left_the_limits_is_not_played_starred_or_downloaded()
the_sound_keeps_to_the_limits_without_waiting_for_the_list()
play_waits_for_the_new_top_result()
