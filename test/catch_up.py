#!/usr/bin/env -S python3 -B
"""Changes the built page faster than it can search, and times how long it takes to catch up.

The time allowed comes from searches that are timed in the same tab, so it suits any machine.
"""
import time

from chromium import give_up_after, on_time, open_tab

LONG_CHART = " ".join(["Am F C G"] * 8)
LEFT, RIGHT, BACKSPACE = ("ArrowLeft", 37), ("ArrowRight", 39), ("Backspace", 8)


def shown(tab):
    parts = "document.querySelectorAll('.song output, .count, tbody tr, .audition')"
    fields = [tab.value("Tempo"), tab.value("Chords")]
    return fields + tab.evaluate(f"[...{parts}].map(it => it.textContent)")


def seconds_to_catch_up(tab):
    start = time.monotonic()
    tab.wait_for_list()
    return time.monotonic() - start


def seconds_a_search(tab):
    """Times one small change, and one back."""
    times, tempo = [], tab.value("Tempo")
    for text in [f"{tempo}.01", tempo]:
        start = time.monotonic()
        tab.type("Tempo", text)
        tab.wait_for_list()
        times.append(time.monotonic() - start)
    return max(times)


def prepare(tab, chords, stretch):
    tab.type("Chords", chords)
    tab.type("Stretch limit", stretch)
    tab.type("Pitch limit", "6")
    tab.click("Allow recutting")
    tab.wait_for_list()


def press(tab, name, keys, gap):
    tab.use(name, "it.focus(); if (it.type === 'text') it.selectionStart = it.value.length")
    for key, _ in zip(keys, on_time(len(keys), gap)):
        tab.send_key(*key)


def typed(text):
    return [(letter, 0, letter) for letter in text]


def expect_to_catch_up(tab, what):
    lag, listed = seconds_to_catch_up(tab), shown(tab)
    search = seconds_a_search(tab)
    print(f"After {what} it catches up in {lag:.1f} s, and a search takes {search:.1f} s.")
    assert lag <= 2 * search + 0.5

    tab.evaluate("document.body.replaceChildren()")
    tab.call("Page.reload")
    tab.use("Chords", "")
    tab.wait_for_list()
    assert listed == shown(tab)


def a_held_arrow_key():
    with open_tab(rate=48_000) as tab:
        prepare(tab, LONG_CHART, stretch="8")
        press(tab, "Stretch limit", [RIGHT] * 42, gap=1 / 30)
        expect_to_catch_up(tab, "a held arrow key")
        assert tab.value("Stretch limit") == "50"


def a_long_chart_that_is_typed():
    with open_tab(rate=48_000) as tab:
        prepare(tab, "", stretch="50")
        press(tab, "Chords", typed(LONG_CHART), gap=1 / 8)
        expect_to_catch_up(tab, "32 typed bars")
        assert tab.value("Chords") == LONG_CHART


def quick_changes_of_every_kind_during_play():
    with open_tab(rate=48_000) as tab:
        prepare(tab, LONG_CHART, stretch="50")
        for name in ["Star this loop", "Play"]:
            tab.click(name)
        search = seconds_a_search(tab)

        # Each run of keys leaves its field as it was, unless one of them is lost.
        for name, keys in [
            ("Tempo", (typed(".5") + [BACKSPACE] * 2) * 10),
            ("Chords", [BACKSPACE] * 18 + typed(LONG_CHART[-18:])),
            ("Key up", typed("u" * 18 + "d" * 18)),
            ("Stretch limit", [LEFT] * 20 + [RIGHT] * 20),
            ("Pitch limit", ([LEFT] * 4 + [RIGHT] * 4) * 5),
            ("Allow recutting", [(" ", 32, " ")] * 40),
        ]:
            before = shown(tab)
            press(tab, name, keys, gap=1 / 30)
            lag = seconds_to_catch_up(tab)
            print(f"After {name} it catches up in {lag:.1f} s, and a search takes {search:.1f} s.")
            assert lag <= 2 * search + 0.5
            assert shown(tab) == before


give_up_after(seconds=400)
a_held_arrow_key()
a_long_chart_that_is_typed()
quick_changes_of_every_kind_during_play()
