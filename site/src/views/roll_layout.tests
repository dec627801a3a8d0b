import ../fitting/samples { brief_for, line_of }
import ../music/patterns { Pattern, WrittenNote }

test "a held note is split at the bar line, and each piece is shaded by its own chords" {
  pattern = Frozen.of(line_of([36], steps: 28))
  fit = fits.best_fit(pattern, brief_for("C | F G", shift: 0)) else panic("it needs no stretch")
  bars = lay_out_bars(fit)
  expect bars.map(bar => bar.marks) == [
    [Mark { start: 0, end: 32, pitch: 36, verdict: :in_chord }],
    [Mark { start: 0, end: 24, pitch: 36, verdict: :clash }],
  ]
  expect bars[1].changes.map(change => change.chord.name) == ["F", "G"]
  expect bars[1].strong_beats[1] == StrongBeat { number: 3, verdict: :clash, notes: "C" }
  lanes = lanes_of(fit.part, fit.brief.song.naming)
  expect lanes.size == 13 and lanes[6] == Lane { pitch: 36, label: "C2" }
}

test "a wrong note between the strong beats is only passing" {
  pattern = Frozen.of(line_of([36, 37, 38, 43], steps: 4))
  fit = fits.best_fit(pattern, brief_for("C", shift: 0)) else panic("it needs no stretch")
  expect lay_out_bars(fit)[0].marks.map(mark => mark.verdict)
    == [:in_chord, :rest, :clash, :in_chord]
}

test "a note that stands in for a beat is shaded and named, and the next is only passing" {
  notes = [(2, 38), (6, 37), (14, 41)].map(((step, pitch)) => WrittenNote { step, steps: 2, pitch })
  pattern = Frozen.of(Pattern { ..line_of([36]), notes })
  fit = fits.best_fit(pattern, brief_for("C / / F |", shift: 0)) else panic("it needs no stretch")
  bar = lay_out_bars(fit)[0]
  expect bar.marks.map(mark => mark.verdict) == [:clash, :rest, :in_chord]
  expect bar.strong_beats.map(beat => "{beat.notes} {beat.verdict.name}")
    == ["D clash", "F in_chord"]
}

test "a beat names only the note of a chord that clashes" {
  notes = [60, 63, 67].map(pitch => WrittenNote { step: 0, steps: 4, pitch })
  pattern = Frozen.of(Pattern { ..line_of([60], instrument: :keys), notes })
  fit = fits.best_fit(pattern, brief_for("C", shift: 0)) else panic("it needs no stretch")
  expect lay_out_bars(fit)[0].strong_beats.map(beat => beat.notes) == ["E♭", ""]
}

test "the playhead is in one bar at a time, and comes round again" {
  tick = each(37, 37 + 96)
  expect [0, 1, 2].map(bar => playhead_in(bar, 3, tick)) == [none, some(5), none]
}

test "a note that's neither spelled by the chords nor in the key has its usual name" {
  pattern = Frozen.of(line_of([46, 38, 37, 37]))
  fit = fits.best_fit(pattern, brief_for("Dm A7", shift: 0)) else panic("it needs no stretch")
  expect lay_out_bars(fit).map(bar => bar.strong_beats[0].notes) == ["B♭", "C♯"]
}
