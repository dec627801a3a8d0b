// Turns a mix into samples. It runs on the browser's audio thread, and keeps time by counting them.
import ./mixing { Mix, Sounding }
import ./voices { Voice }
import ../fitting/arranging { ticks_per_beat }

pub type Synth {
  mix: Mix,
  sample_rate: F64,
  next_tick: Size = 0,
  samples_to_tick: F64 = 0.0,
  voices: List<Voice> = [],
}

pub fn Synth.new(mix: Mix, sample_rate: F64) -> Synth { Synth { mix, sample_rate } }

// The song keeps its place, so that two loops can be compared without losing the beat.
pub fn Synth.switch_to(edit self, mix: Mix) { @mix = mix }

// Where the synthesizer has got to, and the notes that it has there.
pub data Progress { tick: Int, sounding: List<Sounding> }

pub fn Synth.progress(self) -> Progress {
  tick = max(0, @next_tick - 1)
  Progress { tick, sounding: @mix.sounding_at(tick) }
}

pub fn Synth.fill(edit self, edit samples: [F32]) {
  period = 1.0 / @sample_rate
  for edit sample in samples {
    if @samples_to_tick <= 0.0 { @begin_tick() }
    @samples_to_tick -= 1.0

    var sum = 0.0
    for edit voice in @voices { sum += voice.next_sample(period) }

    // Many loops at once are squeezed, and never clipped.
    sample = F32(sum.tanh())
  }
}

// Makes the held voices match the mix, which may have been switched since the last tick.
fn Synth.begin_tick(edit self) {
  wanted = @mix.sounding_at(@next_tick)
  @voices.retain(voice => not voice.is_over())
  for edit voice in @voices {
    if not wanted.has(voice.sounding) { voice.release() }
  }

  for sounding in wanted {
    if not @voices.any(voice => voice.is_held() and voice.sounding == sounding) {
      @voices.push(Voice(sounding))
    }
  }

  beats_a_second = F64(@mix.tempo.units) / 100.0 / 60.0
  @samples_to_tick += @sample_rate / beats_a_second / F64(ticks_per_beat)
  @next_tick += 1
}
