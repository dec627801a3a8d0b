// These tests listen to the samples, to find what's played and when.
import math { tau }
import ../fitting/fits { Brief, best_fit }
import ../fitting/samples { brief_for, line_of }
import ../music/patterns { Instrument, Pattern }

const rate = 8000

fn solo(pattern: Pattern, brief: Brief) -> Mix {
  fit = best_fit(Frozen.of(pattern), brief) else panic("the loop is within the limits")
  Mix(brief.song.value, [fit], has_chords: false)
}

fn Synth.record(edit self, ms: Int) -> List<F32> {
  var recording = List.filled(ms * rate / 1000, F32(0.0))
  @fill(edit recording)
  recording
}

fn strength_of(pitch: Int, recording: [F32]) -> F64 {
  // Middle C is 261.63 Hz.
  step = tau * 261.63 * 2.0.pow(F64(pitch - 60) / 12.0) / F64(rate)
  var x = 0.0, y = 0.0
  for i, sample in recording {
    x += F64(sample) * (F64(i) * step).cos()
    y += F64(sample) * (F64(i) * step).sin()
  }

  x * x + y * y
}

fn pitch_of(recording: [F32]) -> Int? {
  List.filled_by(60, i => 28 + i).max_by(pitch => strength_of(pitch, recording))
}

fn is_silent(recording: [F32]) -> Bool { recording.all(sample => sample.abs() < 0.005) }

test "every instrument is heard at the scored pitch, stretch and feel" {
  // This goes from C up to D, in half time, so each of its quarter notes lasts for 600 ms.
  instrument = each(Instrument.bass, :keys, :guitar, :lead, :pad)
  pattern = line_of([48, 52, 55, 60], steps: 4, instrument: instrument, tempo: 95)
  var synth = Synth(solo(pattern, brief_for("D D", tempo: 200)), F64(rate))
  for pitch in [50, 54, 57, 62, 50] { expect pitch_of(synth.record(600)) == pitch }
}

test "a kick lands on the beat after a minute, at a tempo whose ticks fall between samples" {
  kicks = line_of([36, 36, 36, 36], steps: 4, instrument: :drums)
  var synth = Synth(solo(kicks, brief_for("F#", tempo: 97)), F64(rate))
  _ = synth.record(59_990)
  expect is_silent(synth.record(9)) and not is_silent(synth.record(2))
  expect synth.progress().tick == 97 * 8
}

test "a switch keeps the song's place, and picks up a note that has already begun" {
  brief = brief_for("C G", tempo: 120, shift: 0)
  var synth = Synth(solo(line_of([48, 55], steps: 16, tempo: 120), brief), F64(rate))
  _ = synth.record(2500)
  synth.switch_to(solo(line_of([52, 59], steps: 16, tempo: 120), brief))
  expect pitch_of(synth.record(1500)) == 59
  expect pitch_of(synth.record(500)) == 52

  synth.switch_to(Mix(brief.song.value, [], has_chords: false))
  _ = synth.record(800)
  expect is_silent(synth.record(100)) and synth.voices.is_empty()
}
