#!/usr/bin/env -S python3 -B
"""Taps tempos into the built page while it's busy, since a page test always waits for the page.

Each tap carries its time, as a device's does, so a slow machine gives the same answer.
"""
import random

from chromium import give_up_after, on_time, open_tab, wait_for

# This keeps the page busy after each click, for the next of these milliseconds.
HOLD_UP = """delays => addEventListener("click", () => {
  delays.push(delays[0])
  for (const end = performance.now() + delays.shift(); performance.now() < end; );
})"""


def expect_taps_to_give(tab, tempo, tap):
    """Chromium converts each tap's time by the wall clock, and now and then that's a little out."""
    tab.evaluate("addEventListener('click', it => times.push(it.timeStamp))")
    for _ in range(3):
        tab.evaluate("window.times = []")
        for moment in on_time(8, 60 / tempo):
            tap(moment)
        wait_for("eight taps", lambda: tab.evaluate("times.length") == 8)
        times = tab.evaluate("times")
        if abs(times[7] - times[0] - 7 * 60_000 / tempo) < 2:
            break

    assert (entered := tab.value("Tempo")) == str(tempo), (tempo, entered, times)


def mouse(tab):
    point = tab.middle_of("Tap it in")
    return lambda moment: tab.send_click(point, timestamp=moment)


def finger(tab):
    point = tab.middle_of("Tap it in")
    tab.call("Emulation.setTouchEmulationEnabled", enabled=True)

    def tap(moment):
        for step, points in [("touchStart", [point]), ("touchEnd", [])]:
            tab.send("Input.dispatchTouchEvent", type=step, touchPoints=points, timestamp=moment)

    return tap


def enter_key(tab):
    tab.use("Tap it in", "it.focus()")
    return lambda moment: tab.send_key("Enter", 13, "\r", timestamp=moment)


def a_slow_search_has_no_say_in_the_tempo():
    for tempo, chords, recuts in [(120, None, True), (140, "Am F C G " * 8, False)]:
        with open_tab(rate=48_000) as tab:
            tab.type("Chords", chords) if chords else tab.click("Blues")
            tab.type("Stretch limit", "50")
            tab.type("Pitch limit", "6")
            if recuts:
                tab.click("Allow recutting")

            # A quick machine could keep up with the taps.
            tab.call("Emulation.setCPUThrottlingRate", rate=2)
            expect_taps_to_give(tab, tempo, mouse(tab))


def the_tempo_is_the_one_tapped_however_long_each_tap_is_held_up():
    draw = random.Random(1)
    for hand in [mouse, finger, enter_key]:
        with open_tab(rate=48_000) as tab:
            tap, tempo = hand(tab), draw.randint(130, 200)

            # One delay is long enough to pass for the pause that begins a new count.
            delays = draw.sample([0, 0, 50, 200, 400, 700, 2200], 7) + [0]
            tab.evaluate(f"({HOLD_UP})({delays})")
            expect_taps_to_give(tab, tempo, tap)


give_up_after(seconds=240)
a_slow_search_has_no_say_in_the_tempo()
the_tempo_is_the_one_tapped_however_long_each_tap_is_held_up()
