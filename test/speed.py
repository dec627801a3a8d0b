#!/usr/bin/env -S python3 -B
"""Times the built page with recutting on, over the Blues example and in the largest search.

It counts the processor time of the page's thread, so that a busy machine gives much the same answer.
"""
from chromium import give_up_after, open_tab

ROOTS = "C Db D Eb E F F# G Ab A Bb B".split()
KINDS = ["", "m", "7", "m7", "maj7"]

# A new chord on each beat of 32 bars gives the most pieces.
BEATS = [ROOTS[beat * 5 % 12] + KINDS[beat % 5] for beat in range(128)]
LARGEST = " | ".join(" ".join(BEATS[beat : beat + 4]) for beat in range(0, 128, 4))


def seconds_used(tab):
    tab.wait_for_list()
    metrics = tab.call("Performance.getMetrics")["metrics"]
    return next(metric["value"] for metric in metrics if metric["name"] == "TaskDuration")


def seconds_to_show(tab, tempo):
    before = seconds_used(tab)
    tab.type("Tempo", tempo)
    return seconds_used(tab) - before


def count(tab, selector):
    return tab.evaluate(f"document.querySelectorAll('{selector}').length")


give_up_after(seconds=240)
with open_tab(rate=48_000) as tab:
    tab.click("Blues")
    tab.click("Allow recutting")
    tab.call("Performance.enable", timeDomain="threadTicks")
    blues = min(seconds_to_show(tab, tempo) for tempo in ["109", "107", "110", "108"] * 3)
    assert count(tab, ".sources b") == 12
    assert blues < 0.5, blues

    # A slow song brings the most loops within reach in double time, where they have most notes.
    for name, text in [("Stretch limit", "50"), ("Pitch limit", "6"), ("Chords", LARGEST)]:
        tab.type(name, text)
    largest = seconds_to_show(tab, "65")
    assert count(tab, ".roll .bar") == 32 and count(tab, ".versions .recut") > 0
    print(f"A change takes {blues:.2f} s on the Blues example, and {largest:.1f} s at the largest.")

    # The longest chart moves to another key, with a pick.
    tab.click("Star this loop")
    before = seconds_used(tab)
    tab.click("Key up")
    new_key = seconds_used(tab) - before
    assert count(tab, ".roll .bar") == 32 and count(tab, ".picked") == 1
    assert tab.evaluate("document.getElementById('chords').value")[:2] in ["C#", "Db"]
    print(f"A new key takes {new_key:.1f} s at the largest.")
