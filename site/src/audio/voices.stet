// The sound of one note, sample by sample. Times are in seconds.
import math { tau }
import ./mixing { Sounding }
import ../music/patterns { Drum, Instrument, drum_at }

// A pitched sound is a sine wave and a sawtooth, which goes through a filter. Over `decay`, the
// volume falls to `sustain`, and the filter closes from `brightness` harmonics to a third of that.
data Timbre {
  sine: F64,
  saw: F64,
  brightness: F64,
  attack: F64 = 0.004,
  decay: F64,
  sustain: F64,
  release: F64 = 0.02,
}

table timbre_of(instrument: Instrument) -> Timbre {
  :bass or :drums => Timbre { sine: 0.26, saw: 0.26, brightness: 20.0, decay: 0.16, sustain: 0.6 }
  :keys           => Timbre { sine: 0.1, saw: 0.08, brightness: 7.0, decay: 0.7, sustain: 0.4, release: 0.05 }
  :guitar         => Timbre { sine: 0.03, saw: 0.26, brightness: 16.0, decay: 0.22, sustain: 0.12 }
  :lead           => Timbre { sine: 0.07, saw: 0.17, brightness: 9.0, attack: 0.015, decay: 0.4, sustain: 0.75 }
  :pad            => Timbre { sine: 0.02, saw: 0.11, brightness: 8.0, attack: 0.18, decay: 3.0, sustain: 0.9, release: 0.09 }
}

pub type Voice {
  pub readonly sounding: Sounding,
  drum: Drum?,
  timbre: Timbre,
  frequency: F64,
  age: F64 = 0.0,
  released_at: F64? = none,
  filter: (F64, F64) = (0.0, 0.0),
  noise_state: u32 = 1,
}
  // A voice is a drum just when its note is that drum's, so a bass's low C is never a kick.
  claim every drum: Drum {
    (@drum == drum) == (@sounding.instrument == :drums and @sounding.note.pitch == drum.pitch)
  }

// A late voice picks up a note that has already begun. A drum that was struck then would be off the
// beat, so it starts as one that has died away.
pub fn Voice.new(sounding: Sounding, is_late: Bool = false) -> Voice {
  Voice {
    sounding,
    drum: if sounding.instrument == :drums { drum_at(sounding.note.pitch) } else { none },
    timbre: timbre_of(sounding.instrument),
    frequency: 440.0 * 2.0.pow(F64(sounding.note.pitch - 69) / 12.0),
    age: if is_late and sounding.instrument == :drums { ring_time } else { 0.0 },
  }
}

pub fn Voice.is_held(self) -> Bool { @released_at is none }

pub fn Voice.release(edit self) { @released_at = @released_at else @age }

// By this long after its release, every sound has died away.
const ring_time = 0.6

pub fn Voice.is_over(self) -> Bool { not @is_held() and @since_release() > ring_time }

fn Voice.since_release(self) -> F64 { @age - (@released_at else @age) }

// `period` is the time from one sample to the next.
pub fn Voice.next_sample(edit self, period: F64) -> F64 {
  sample = if @drum is some(drum) { @drum_sample(drum) } else { @wave(period) * @envelope() }
  @age += period
  sample * F64(@sounding.note.velocity) / 127.0
}

fn Voice.envelope(self) -> F64 {
  rise = min(1.0, @age / @timbre.attack)
  body = @timbre.sustain + (1.0 - @timbre.sustain) * fade(@age, @timbre.decay)
  rise * body * fade(@since_release(), @timbre.release)
}

fn Voice.wave(edit self, period: F64) -> F64 {
  cycles = @age * @frequency
  phase = cycles - cycles.floor()
  cutoff = @frequency * @timbre.brightness * (1.0 + 2.0 * fade(@age, @timbre.decay)) / 3.0
  openness = min(1.0, tau * cutoff * period)
  @filter.0 += openness * (sawtooth(phase, @frequency * period) - @filter.0)
  @filter.1 += openness * (@filter.0 - @filter.1)
  @timbre.sine * (tau * phase).sin() + @timbre.saw * @filter.1
}

// The jump is rounded off over a sample on each side, since a sharp one would alias.
fn sawtooth(phase: F64, step: F64) -> F64 {
  after = max(0.0, 1.0 - phase / step)
  before = max(0.0, 1.0 - (1.0 - phase) / step)
  1.0 - 2.0 * phase - after * after + before * before
}

fn Voice.drum_sample(edit self, drum: Drum) -> F64 {
  match drum {
    // Its pitch drops quickly to 48 Hz.
    :kick => 0.6 * (tau * (48.0 * @age + 3.0 * (1.0 - fade(@age, 0.02)))).sin() * fade(@age, 0.09)
    :snare => (0.3 * @noise() + 0.2 * (tau * 185.0 * @age).sin()) * fade(@age, 0.05)
    :hat => 0.22 * @hiss() * fade(@age, 0.018)
    :open_hat => 0.22 * @hiss() * fade(@age, 0.09)
  }
}

fn Voice.noise(edit self) -> F64 {
  @noise_state = @noise_state *% 1_664_525 +% 1_013_904_223
  F64(@noise_state) / 2_147_483_648.0 - 1.0
}

// Noise with its low end taken away.
fn Voice.hiss(edit self) -> F64 {
  noise = @noise()
  @filter.0 += 0.5 * (noise - @filter.0)
  noise - @filter.0
}

fn fade(time: F64, length: F64) -> F64 { (-time / length).exp() }
