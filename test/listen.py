#!/usr/bin/env -S python3 -B
"""Listens to the built page, since a page test never runs the audio thread.

Times are counted in samples, and never by the clock, so a slow machine hears the same notes.
"""
import cmath
import math
from collections import namedtuple

from chromium import give_up_after, open_tab, wait_for

# Cedar Offbeat, as it's written. Each note fills the second half of a beat, after a rest.
WRITTEN = [34, 34, 34, 46, 41, 41, 41, 53, 43, 43, 43, 55, 39, 39, 39, 39]

Note = namedtuple("Note", "start pitch")


def notes_heard(tab):
    """Writes down a line whose notes have rests between them."""
    samples, rate = tab.recording, tab.rate
    notes, last_loud = [], -rate
    for at in range(len(samples) - rate // 4):
        if abs(samples[at]) > 0.01:
            if at - last_loud > rate // 20:
                body = samples[at + rate // 20 : at + rate // 4]
                notes.append(Note(at / rate, pitch_of(body, rate)))
            last_loud = at
    return notes


def pitch_of(samples, rate):
    rises = [at for at in range(1, len(samples)) if samples[at - 1] < 0 <= samples[at]]
    hertz = rate * (len(rises) - 1) / (rises[-1] - rises[0])
    return 69 + 12 * math.log2(hertz / 440)


def is_playing(notes, tempo, shift, first=0):
    """Whether the notes from `first` on are the loop's, to a millisecond and five cents."""
    return all(
        abs(notes[beat].start - notes[first].start - (beat - first) * 60 / tempo) < 0.001
        and abs(notes[beat].pitch - WRITTEN[beat % len(WRITTEN)] - shift) < 0.05
        for beat in range(first, len(notes))
    )


def expect_opening(tab, beats, tempo, shift):
    tab.listen(beats * 60 / tempo)
    notes = notes_heard(tab)
    assert len(notes) >= beats and is_playing(notes, tempo, shift), notes


def expect_change(tab, tempo, shift):
    """A busy page takes a moment to pass a change on, and the loop has to keep its place."""

    def has_changed():
        tab.listen(0.5)
        notes = notes_heard(tab)
        return is_playing(notes, tempo, shift, first=len(notes) - 4)

    wait_for(f"four notes at {tempo} BPM, shifted by {shift}", has_changed)


def chord_heard(tab, start):
    """The pitches from A3 to A♭4 that are loud in the 300 ms from `start`."""
    samples = tab.recording[int(start * tab.rate) : int((start + 0.3) * tab.rate)]

    def strength(pitch):
        step = math.tau * 440 * 2 ** ((pitch - 69) / 12) / tab.rate
        return abs(sum(sample * cmath.exp(1j * step * at) for at, sample in enumerate(samples)))

    return [pitch for pitch in range(57, 69) if strength(pitch) > 0.02 * len(samples)]


def the_scored_version_is_played_and_follows_each_change():
    with open_tab(rate=48_000) as tab:
        tab.click("With chords")
        tab.click("Audition Cedar Offbeat")
        expect_opening(tab, beats=8, tempo=96, shift=-1)

        # The notes are the same at this tempo, so nothing else tells the two mixes apart.
        tab.type("Tempo", "104.5")
        expect_change(tab, tempo=104.5, shift=-1)

        tab.click("Normal, +2 st: 6 clashes")
        expect_change(tab, tempo=104.5, shift=2)

        def is_silent():
            tab.listen(1)
            return not any(tab.recording[-tab.rate :])

        tab.click("Stop")
        wait_for("silence", is_silent)


def the_chords_change_on_the_bar_on_another_sound_card():
    with open_tab(rate=44_100) as tab:
        tab.click("Audition Cedar Offbeat")
        tab.listen(5.5)

        # A bar is 2.5 seconds, and the loop rests as each begins. These are Am, F and C.
        heard = [chord_heard(tab, start) for start in [0, 2.5, 5]]
        assert heard == [[57, 60, 64], [57, 60, 65], [60, 64, 67]], heard


def a_busy_page_loses_none_of_the_first_beat():
    with open_tab(rate=48_000) as tab:
        tab.click("With chords")
        tab.click("Audition Rooftop Heartbeat")
        tab.listen(3)

        # It plays on the first beat, and has rests before its seventh sixteenth and the next bar.
        notes = notes_heard(tab)
        for note, sixteenths in zip(notes[:3], [0, 6, 16], strict=True):
            assert abs(note.start - sixteenths * 15 / 96) < 0.001, notes


def prepare_tresillo(tab):
    """Over these chords, Velvet Tresillo's best version is a recut."""
    tab.type("Tempo", "100")
    tab.type("Chords", "D C G G")
    tab.click("Turn on recutting")
    tab.click("With chords")


def expect_tresillo_rhythm(notes):
    """Each bar has three notes, which are six sixteenths apart."""
    for index, note in enumerate(notes):
        assert abs(note.start - (index // 3 * 16 + index % 3 * 6) * 0.15) < 0.001, notes


def a_recut_is_played_as_it_was_scored():
    with open_tab(rate=48_000) as tab:
        prepare_tresillo(tab)
        tab.click("Audition Velvet Tresillo")
        tab.listen(9.6)

        pitches = [38, 45, 45, 36, 48, 43, 43, 55, 50, 43, 55, 50]
        notes = notes_heard(tab)[:12]
        assert [round(note.pitch) for note in notes] == pitches, notes
        expect_tresillo_rhythm(notes)


def a_new_key_is_heard_without_losing_the_beat():
    with open_tab(rate=48_000) as tab:
        prepare_tresillo(tab)
        tab.click("Star Velvet Tresillo")
        tab.click("Audition Velvet Tresillo")
        tab.listen(1)
        tab.click("Key up")
        tab.click("Key up")
        tab.listen(9)

        pitches = [40, 47, 47, 38, 50, 45, 45, 57, 52, 45, 57, 52]

        def has_gone_round():
            tab.listen(1)
            latest = list(enumerate(notes_heard(tab)))[-12:]
            moved = [round(note.pitch) == pitches[index % 12] for index, note in latest]
            return moved == [True] * 12

        wait_for("twelve notes in the new key", has_gone_round)

        # From the first note in the old key on, none is late, early or missing.
        notes = notes_heard(tab)
        assert round(notes[0].pitch) == 38, notes
        expect_tresillo_rhythm(notes)


give_up_after(seconds=240)
the_scored_version_is_played_and_follows_each_change()
the_chords_change_on_the_bar_on_another_sound_card()
a_busy_page_loses_none_of_the_first_beat()
a_recut_is_played_as_it_was_scored()
a_new_key_is_heard_without_losing_the_beat()
