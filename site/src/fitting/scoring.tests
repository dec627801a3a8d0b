import ./samples { line_of, song_of }
import ../music/patterns { Pattern, WrittenNote }

pub fn scored(pattern: Pattern, chords: Str, stretch_in_tenths: Int = 0, shift: Int = 0) -> Score {
  song = song_of(chords)
  version = Version { feel: :normal, shift }
  score_part(arranging.arrange(pattern, version, song.chart), song, stretch_in_tenths, version)
}

test "the points are 100 less each penalty" {
  // Once shifted, this is C C D C C F♯ C C. The D is on beat three, and the F♯ is out of the key.
  score = scored(
    line_of([38, 38, 40, 38, 38, 44, 38, 38], steps: 4),
    "C C",
    stretch_in_tenths: -55,
    shift: -2,
  )
  expect (score.clashes, score.percent_off_chord, score.percent_off_key) == (1, 25, 13)
  expect score.penalties
    == Penalties { clashes: 25, off_chord: 7, off_key: 7, roots: 0, stretch: 3, shift: 2 }
  expect score.points() == 56
  expect scored(line_of([37, 37]), "C").points() == 0
}

test "drums lose points only for their stretch" {
  expect scored(line_of([38, 42], instrument: :drums), "C", stretch_in_tenths: 40).points() == 98
}

test "a bass line loses points for each chord whose root it never plays" {
  pedal = line_of([36], steps: 16)
  expect scored(pedal, "C Am F F/C").percent_roots_missed == 50
  expect scored(pedal, "C Am F F/C").points() == 90
  expect scored(Pattern { ..pedal, instrument: :pad }, "C Am F F/C").points() == 100
  expect scored(line_of([36, 40, 43], steps: 16), "C").percent_roots_missed == 67
}

test "wrong notes don't score well just by dodging the strong beats" {
  notes = [4, 12].map(step => WrittenNote { step, steps: 2, pitch: 65 })
  score = scored(Pattern { ..line_of([60], instrument: :guitar), notes }, "C")
  expect score.clashes == 2 and score.points() == 0
}
