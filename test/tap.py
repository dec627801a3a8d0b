#!/usr/bin/env -S python3 -B
"""Taps tempos into the built page while it's busy, since a page test always waits for the page.

Each tap carries its time, as a device's does, so a slow machine gives the same answer.
"""
import signal

from chromium import on_time, open_tab, wait_for


def tapped(tab, tempo, tap):
    """Taps eight times, and returns the tempo that the page then has."""
    tab.evaluate("window.clicks = 0; addEventListener('click', () => clicks++)")
    for moment in on_time(8, 60 / tempo):
        tap(moment)
    wait_for("eight taps", lambda: tab.evaluate("clicks") == 8)
    return tab.value("Tempo")


def mouse(tab):
    point = tab.middle_of("Tap it in")
    return lambda moment: tab.send_click(point, timestamp=moment)


def a_slow_search_has_no_say_in_the_tempo():
    for tempo, chords, recuts in [(120, None, True), (140, "Am F C G " * 8, False)]:
        with open_tab(rate=48_000) as tab:
            tab.type("Chords", chords) if chords else tab.click("Blues")
            tab.type("Stretch limit", "50")
            tab.type("Pitch limit", "6")
            if recuts:
                tab.click("Allow recutting")

            # A quick machine could keep up with the taps.
            tab.call("Emulation.setCPUThrottlingRate", rate=2)
            assert (entered := tapped(tab, tempo, mouse(tab))) == str(tempo), (tempo, entered)


def give_up(*_):
    raise TimeoutError("Chromium has stopped answering")


signal.signal(signal.SIGALRM, give_up)
signal.alarm(240)
a_slow_search_has_no_say_in_the_tempo()
