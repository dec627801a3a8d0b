// These tests listen to the samples, to find what's played and when.
import math { tau }
import ../fitting/fits { Brief, Fit, best_fit }
import ../fitting/samples { brief_for, line_of }
import ../library/catalog
import ../music/patterns { Instrument, Pattern, WrittenNote }

const rate = 8000

fn fit_of(pattern: Pattern, brief: Brief) -> Fit {
  best_fit(Frozen.of(pattern), brief) else panic("the loop is within the limits")
}

fn solo(pattern: Pattern, brief: Brief) -> Mix {
  Mix(brief.song.value, [fit_of(pattern, brief)], has_chords: false)
}

fn Synth.record(edit self, ms: Int) -> List<F32> {
  var recording = List.filled(ms * rate / 1000, F32(0.0))
  @fill(edit recording)
  recording
}

fn strength_of(pitch: Int, recording: [F32]) -> F64 {
  // Middle C is 261.63 Hz.
  step = tau * 261.63 * 2.0.pow(F64(pitch - 60) / 12.0) / F64(rate)
  var x = 0.0, y = 0.0
  for i, sample in recording {
    x += F64(sample) * (F64(i) * step).cos()
    y += F64(sample) * (F64(i) * step).sin()
  }

  x * x + y * y
}

fn pitch_of(recording: [F32]) -> Int? {
  List.filled_by(60, i => 28 + i).max_by(pitch => strength_of(pitch, recording))
}

fn is_silent(recording: [F32]) -> Bool { recording.all(sample => sample.abs() < 0.005) }

test "every instrument is heard at the scored pitch, stretch and feel" {
  // This goes from C up to D, in half time, so each of its quarter notes lasts for 600 ms.
  instrument = each(Instrument.bass, :keys, :guitar, :lead, :pad)
  pattern = line_of([48, 52, 55, 60], steps: 4, instrument: instrument, tempo: 95)
  var synth = Synth(solo(pattern, brief_for("D D", tempo: 200)), F64(rate))
  for pitch in [50, 54, 57, 62, 50] { expect pitch_of(synth.record(600)) == pitch }
}

test "a kick lands on the beat after a minute, at a tempo whose ticks fall between samples" {
  kicks = line_of([36, 36, 36, 36], steps: 4, instrument: :drums)
  var synth = Synth(solo(kicks, brief_for("F#", tempo: 97)), F64(rate))
  _ = synth.record(59_990)
  expect is_silent(synth.record(9)) and not is_silent(synth.record(2))
  expect synth.progress().tick == 97 * 8
}

test "a switch keeps the song's place, and picks up a note that has already begun" {
  brief = brief_for("C G", tempo: 120, shift: 0)
  var synth = Synth(solo(line_of([48, 55], steps: 16, tempo: 120), brief), F64(rate))
  _ = synth.record(2500)
  synth.switch_to(solo(line_of([52, 59], steps: 16, tempo: 120), brief))
  expect pitch_of(synth.record(1500)) == 59
  expect pitch_of(synth.record(500)) == 52

  synth.switch_to(Mix(brief.song.value, [], has_chords: false))
  _ = synth.record(800)
  expect is_silent(synth.record(100)) and synth.voices.is_empty()
}

test "a loop, a layer and every note of the chord are heard at once" {
  brief = brief_for("Am", shift: 0)
  layer = Pattern { ..line_of([77], steps: 16, instrument: :lead), id: 1 }
  lines = [line_of([31], steps: 16), layer]
  var synth = Synth(Mix(brief.song.value, lines.map(line => fit_of(line, brief))), F64(rate))
  recording = synth.record(2000)

  // Each of these stands out from the semitone above it.
  pitches = [31, 45, 57, 60, 64, 77]
  for pitch in pitches {
    expect strength_of(pitch, recording) > 20.0 * strength_of(pitch + 1, recording)
  }

  expect synth.progress().sounding.map(it => it.note.pitch) == pitches
}

// A slow model, which works out where each note falls, records it alone, and adds them all up.
fn overdubbed(mix: Mix, size: Int) -> List<F64> {
  var sums = List.filled(size, 0.0)
  for part in mix.parts {
    var first_tick = 0
    while sample_at(first_tick, mix.tempo) < size {
      for note in part.notes {
        start = sample_at(first_tick + note.start, mix.tempo)
        end = sample_at(first_tick + note.end, mix.tempo)
        var voice =
          Voice(Sounding { loop_id: part.loop_id, instrument: part.instrument, note, round: 0 })
        for at in start..min(end + rate, size) {
          if at == end { voice.release() }
          sums[at] += voice.next_sample(1.0 / F64(rate))
        }
      }

      first_tick += part.bars * 32
    }
  }

  sums.map(sum => sum.tanh())
}

// There are 8 ticks to a beat, and a tempo's units are hundredths of a beat a minute.
fn sample_at(tick: Int, tempo: Tempo) -> Int { (tick * rate * 60 * 100).ceil_div(8 * tempo.units) }

test "a whole band sounds as its scored notes do, when each is recorded alone" {
  brief = brief_for("Am | F G/B", tempo: each(240, 173.33), stretch: 50)
  library = catalog.generate()

  // There's a second drummer, who has many of the same hits.
  band = Instrument.all.filter_map(kind => library.last_where(it => it.instrument == kind))
    + [library[library.size - 2]]
  mix = Mix(brief.song.value, band.map(pattern => fit_of(pattern.value, brief)))

  // Every part comes round again, and the samples are asked for in blocks, as a browser does.
  longest = mix.parts.map(part => part.bars).max() else panic("there are eight parts")
  var synth = Synth(mix, F64(rate))
  for expected in overdubbed(mix, sample_at((longest + 1) * 32, mix.tempo)).chunks(128) {
    var block = List.filled(expected.size, F32(0.0))
    synth.fill(edit block)

    // The synthesizer drops a voice once it has all but died away, which the model does later.
    for i, sample in block { expect (F64(sample) - expected[i]).abs() < 0.001 }
  }
}

test "a note that fills its whole loop is struck again each time round" {
  held = line_of([48], steps: 16, instrument: :guitar, tempo: 120)
  var synth = Synth(solo(held, brief_for("C", tempo: 120)), F64(rate))
  _ = synth.record(1800)
  faded = strength_of(48, synth.record(200))
  expect strength_of(48, synth.record(200)) > 10.0 * faded
}

test "a switch never strikes a drum after its moment has passed" {
  // In half time at 120, these kicks are a second apart, and each note lasts for 250 ms.
  brief = brief_for("C", tempo: 120)
  notes = [0, 4].map(step => WrittenNote { step, steps: 1, pitch: 36 })
  kicks = Pattern { ..line_of([36], instrument: :drums, tempo: 60), notes }
  var synth = Synth(Mix(brief.song.value, [], has_chords: false), F64(rate))
  late = each(40, 150, 240)
  _ = synth.record(late)
  synth.switch_to(solo(kicks, brief))
  expect is_silent(synth.record(1000 - late)) and not is_silent(synth.record(2))
}
