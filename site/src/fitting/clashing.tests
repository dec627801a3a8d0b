import ./samples { line_of, song_of }
import ./scoring { scored }
import ../music/naming { note_name }
import ../music/patterns { Pattern, WrittenNote }

fn notes_over_c(instrument: Instrument, verdict: Verdict) -> Text {
  song = song_of("C")
  found = List
    .filled_by(12, i => 60 + i)
    .filter(it => judge(it, song.chart.beats[0], instrument) == verdict)
  found.map(pitch => note_name(pitch)).join(" ")
}

test "each of the twelve notes is judged against a chord" {
  expect notes_over_c(:lead, :in_chord) == "C E G"
  expect notes_over_c(:lead, :tension) == "D A B♭"
  expect notes_over_c(:lead, :clash) == "C♯ E♭ F F♯ A♭ B"
  expect notes_over_c(:bass, :clash) == "C♯ D E♭ F F♯ A♭ A B♭ B"
}

test "only beats one and three can clash" {
  expect scored(line_of([36, 37, 40, 37], steps: 4), "C").strong_beats == [:in_chord, :in_chord]
  expect scored(line_of([36, 40, 37, 40], steps: 4), "C").strong_beats == [:in_chord, :clash]
}

test "a held note is judged against each chord that it's held into" {
  score = scored(line_of([36], steps: 32), "C G | F")
  expect score.strong_beats == [:in_chord, :clash, :in_chord, :in_chord]
  expect score.clashes == 1
}

test "a note that ends on a strong beat doesn't sound on it" {
  expect scored(line_of([36]), "C G |").strong_beats == [:in_chord, :rest]
}

test "a beat counts once, by its worst note" {
  notes = [61, 66, 62, 60].map(pitch => WrittenNote { step: 0, steps: 4, pitch })
  expect scored(Pattern { ..line_of([60], instrument: :keys), notes }, "C").clashes == 1
}

// A bar of keys, in which each note is its step, its length and its pitch.
fn beats_over(
  chords: Str,
  notes: [(Int, Int, Int)],
  instrument: Instrument = :keys,
) -> List<Verdict> {
  written = notes.map(((step, steps, pitch)) => WrittenNote { step, steps, pitch })
  scored(Pattern { ..line_of([60], instrument: instrument), notes: written }, chords).strong_beats
}

test "only what's struck first stands in for a silent beat, and all of that does" {
  expect beats_over("C", [(1, 1, 60), (2, 1, 61), (15, 1, 62)]) == [:in_chord, :tension]
  expect beats_over("C", [(7, 1, 60), (7, 1, 61), (7, 1, 66)]) == [:clash, :rest]
  expect beats_over("C", [(8, 1, 61)]) == [:rest, :clash]
  expect beats_over("C", [(2, 1, 37)], instrument: :drums) == [:rest, :rest]
}

test "nothing stands in for a beat that a note is held over" {
  expect beats_over("C", [(6, 3, 60), (10, 1, 61)]) == [:in_chord, :in_chord]
  expect beats_over("C", [(6, 2, 60), (10, 1, 61)]) == [:in_chord, :clash]
}

test "a note that stands in is judged against the chord that it's struck over" {
  expect beats_over("C Db C Db |", [(4, 1, 61), (12, 1, 60)]) == [:in_chord, :clash]
  expect beats_over("C Db C Db |", [(3, 2, 61), (11, 2, 60)]) == [:clash, :in_chord]
}
