// These tests listen to one note at a time, at the rates that browsers use.
import ../fitting/timing { Note }
import ../music/patterns { Velocity }

// Returns the first second of a note that's held.
fn record(
  instrument: Instrument,
  pitch: Int,
  velocity: Velocity = 100,
  rate: Int = 48_000,
) -> List<F64> {
  note = Note { start: 0, end: 32, pitch, velocity }
  var voice = Voice(Sounding { loop_id: 0, instrument, note, round: 0 }), samples = List<F64>()
  for _ in 0..rate { samples.push(voice.next_sample(1.0 / F64(rate))) }
  samples
}

// Counts the times that the wave rises through zero.
fn cycles_in(samples: [F64]) -> Int {
  var cycles = 0
  for i in 1..samples.size {
    if samples[i - 1] < 0.0 <= samples[i] { cycles += 1 }
  }

  cycles
}

// A kick is a low thump, a snare is noise over a tone, and a hi-hat is all hiss, which rings on if
// it's open.
fn drum_heard_at(pitch: Int) -> Str {
  samples = record(:drums, pitch)
  hertz = 20 * cycles_in(samples[..2400])
  last_heard = samples.find_last_where(sample => sample.abs() > 0.01) else return "nothing"
  match (hertz, last_heard / 48) {
    (40..=150, 100..=500) => "kick"
    (2000..=11_000, 100..=300) => "snare"
    (13_000..=20_000, 20..=80) => "closed hi-hat"
    (13_000..=20_000, 150..=500) => "open hi-hat"
    else => "something else"
  }
}

// These numbers are General MIDI's.
test drum_heard_at {
  36 => "kick"
  38 => "snare"
  42 => "closed hi-hat"
  46 => "open hi-hat"
}

test "every instrument is in tune to a cycle a second, even on a pitch that's also a drum's" {
  instrument = each(Instrument.bass, :keys, :guitar, :lead, :pad)
  rate = each(44_100, 48_000)
  for (pitch, hertz) in [(22, 29.14), (36, 65.41), (42, 92.5), (69, 440.0), (96, 2093.0)] {
    expect (F64(cycles_in(record(instrument, pitch, rate: rate))) - hertz).abs() <= 1.0
  }
}

fn loudness(samples: [F64]) -> F64 { samples.sum(sample => sample.abs()) / F64(samples.size) }

test "every instrument can be heard, and a soft note is quieter than a hard one" {
  for instrument in Instrument.all {
    soft = loudness(record(instrument, 36, velocity: 44))
    expect 0.005 < soft < 0.5 * loudness(record(instrument, 36, velocity: 112))
  }
}

test "no two instruments sound the same" {
  for one in Instrument.all {
    expect Instrument.all.filter(other => record(other, 36) == record(one, 36)) == [one]
  }
}
