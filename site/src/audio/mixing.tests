import ../fitting/samples { brief_for, line_of, song_of }

fn Mix.pitches_at(self, tick: Size) -> List<Int> { @sounding_at(tick).map(it => it.note.pitch) }

test "the chords change when the chart does, and go round" {
  mix = Mix(song_of("Am | F G/B"), [])
  expect mix.pitches_at(each(0, 31, 64)) == [45, 57, 60, 64]
  expect mix.pitches_at(each(32, 47)) == [53, 65, 57, 60]
  expect mix.pitches_at(each(48, 63)) == [47, 67, 59, 62]
}

test "a loop that's longer than the chords plays to its end" {
  brief = brief_for("D")
  fit = fits.best_fit(Frozen.of(line_of([36, 43], steps: 16)), brief) else panic("it fits")
  mix = Mix(brief.song.value, [fit], has_chords: false)
  expect [mix.pitches_at(0), mix.pitches_at(32), mix.pitches_at(64)] == [[38], [45], [38]]
}
