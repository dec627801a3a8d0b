import ./samples { line_of, song_of }
import ../music/naming { note_name }
import ../music/patterns { Pattern, WrittenNote }

fn scored(pattern: Pattern, chords: Str, stretch_in_tenths: Int = 0, shift: Int = 0) -> Score {
  song = song_of(chords)
  version = Version { feel: :normal, shift }
  score_part(arranging.arrange(pattern, version, song.chart), song, stretch_in_tenths, version)
}

fn notes_over_c(instrument: Instrument, verdict: Verdict) -> Text {
  song = song_of("C")
  found = List
    .filled_by(12, i => 60 + i)
    .filter(it => judge(it, song.chart.beats[0], instrument) == verdict)
  found.map(pitch => note_name(pitch)).join(" ")
}

test "each of the twelve notes is judged against a chord" {
  expect notes_over_c(:lead, :in_chord) == "C E G"
  expect notes_over_c(:lead, :tension) == "D A B♭"
  expect notes_over_c(:lead, :clash) == "C♯ E♭ F F♯ A♭ B"
  expect notes_over_c(:bass, :clash) == "C♯ D E♭ F F♯ A♭ A B♭ B"
}

test "only beats one and three can clash" {
  expect scored(line_of([36, 37, 40, 37], steps: 4), "C").strong_beats == [:in_chord, :in_chord]
  expect scored(line_of([36, 40, 37, 40], steps: 4), "C").strong_beats == [:in_chord, :clash]
}

test "a held note is judged against each chord that it's held into" {
  score = scored(line_of([36], steps: 32), "C G | F")
  expect score.strong_beats == [:in_chord, :clash, :in_chord, :in_chord]
  expect score.clashes == 1
}

test "a note that ends on a strong beat doesn't sound on it" {
  expect scored(line_of([36]), "C G |").strong_beats == [:in_chord, :rest]
}

test "a beat counts once, by its worst note" {
  notes = [61, 66, 62, 60].map(pitch => WrittenNote { step: 0, steps: 4, pitch })
  expect scored(Pattern { ..line_of([60], instrument: :keys), notes }, "C").clashes == 1
}

test "the points are 100 less each penalty" {
  // Once shifted, this is C C D C C F♯ C C. The D is on beat three, and the F♯ is out of the key.
  score = scored(
    line_of([38, 38, 40, 38, 38, 44, 38, 38], steps: 4),
    "C C",
    stretch_in_tenths: -55,
    shift: -2,
  )
  expect (score.clashes, score.percent_off_chord, score.percent_off_key) == (1, 25, 13)
  expect score.penalties
    == Penalties { clashes: 25, off_chord: 7, off_key: 7, roots: 0, stretch: 3, shift: 2 }
  expect score.points() == 56
  expect scored(line_of([37, 37]), "C").points() == 0
}

test "drums lose points only for their stretch" {
  expect scored(line_of([38, 42], instrument: :drums), "C", stretch_in_tenths: 40).points() == 98
}

test "a bass line loses points for each chord whose root it never plays" {
  pedal = line_of([36], steps: 16)
  expect scored(pedal, "C Am F F/C").percent_roots_missed == 50
  expect scored(pedal, "C Am F F/C").points() == 90
  expect scored(Pattern { ..pedal, instrument: :pad }, "C Am F F/C").points() == 100
  expect scored(line_of([36, 40, 43], steps: 16), "C").percent_roots_missed == 67
}

test "wrong notes don't score well just by dodging the strong beats" {
  notes = [4, 12].map(step => WrittenNote { step, steps: 2, pitch: 65 })
  score = scored(Pattern { ..line_of([60], instrument: :guitar), notes }, "C")
  expect score.clashes == 2 and score.points() == 0
}

// A bar of keys, in which each note is its step, its length and its pitch.
fn beats_over(
  chords: Str,
  notes: [(Int, Int, Int)],
  instrument: Instrument = :keys,
) -> List<Verdict> {
  written = notes.map(((step, steps, pitch)) => WrittenNote { step, steps, pitch })
  scored(Pattern { ..line_of([60], instrument: instrument), notes: written }, chords).strong_beats
}

test "only what's struck first stands in for a silent beat, and all of that does" {
  expect beats_over("C", [(1, 1, 60), (2, 1, 61), (15, 1, 62)]) == [:in_chord, :tension]
  expect beats_over("C", [(7, 1, 60), (7, 1, 61), (7, 1, 66)]) == [:clash, :rest]
  expect beats_over("C", [(8, 1, 61)]) == [:rest, :clash]
  expect beats_over("C", [(2, 1, 37)], instrument: :drums) == [:rest, :rest]
}

test "nothing stands in for a beat that a note is held over" {
  expect beats_over("C", [(6, 3, 60), (10, 1, 61)]) == [:in_chord, :in_chord]
  expect beats_over("C", [(6, 2, 60), (10, 1, 61)]) == [:in_chord, :clash]
}

test "a note that stands in is judged against the chord that it's struck over" {
  expect beats_over("C Db C Db |", [(4, 1, 61), (12, 1, 60)]) == [:in_chord, :clash]
  expect beats_over("C Db C Db |", [(3, 2, 61), (11, 2, 60)]) == [:clash, :in_chord]
}
