// Turns a mix into samples. It runs on the browser's audio thread, and keeps time by counting them.
import ./mixing { Mix, Sounding }
import ./voices { Voice }
import ../fitting/timing { ticks_per_beat }
import ../music/songs { Tempo }

pub type Synth { mix: Mix, sample_rate: F64, tick: Size, samples_to_tick: F64, voices: List<Voice> }
  // Every note that's due has a voice, however many there are, and no other note is held.
  claim every sounding: Sounding {
    holds(@voices, sounding) == @mix.sounding_at(@tick).has(sounding)
  }

spec fn holds(voices: [Voice], sounding: Sounding) -> Bool {
  any voice in voices { voice.is_held() and voice.sounding == sounding }
}

pub fn Synth.new(mix: Mix, sample_rate: F64) -> Synth {
  claim result.mix == mix and result.tick == 0

  var voices = List<Voice>()
  hold_only(mix.sounding_at(0), edit voices)
  samples_to_tick = samples_per_tick(mix.tempo, sample_rate)
  Synth { mix, sample_rate, tick: 0, samples_to_tick, voices }
}

// The song keeps its place, so that two loops can be compared without losing the beat.
pub fn Synth.switch_to(edit self, mix: Mix) {
  claim @mix == mix and @tick == old @tick and identical(@samples_to_tick, old @samples_to_tick)

  @mix = mix
  hold_only(@mix.sounding_at(@tick), edit @voices, is_late: true)
}

// Where the synthesizer has got to, and the notes that its voices are holding, from low to high.
pub data Progress { tick: Int, sounding: List<Sounding> }

pub fn Synth.progress(self) -> Progress {
  held = @voices.filter(voice => voice.is_held()).map(voice => voice.sounding)
  Progress { tick: @tick, sounding: held.sorted_by(it => it.note.pitch) }
}

pub fn Synth.fill(edit self, edit samples: [F32]) {
  claim @mix == old @mix

  period = 1.0 / @sample_rate
  for edit sample in samples {
    if @samples_to_tick <= 0.0 { @begin_tick() }
    @samples_to_tick -= 1.0

    var sum = 0.0
    for edit voice in @voices { sum += voice.next_sample(period) }

    // Many loops at once are squeezed, and never clipped.
    sample = F32(sum.tanh())
  }
}

fn Synth.begin_tick(edit self) {
  @tick += 1
  @samples_to_tick += samples_per_tick(@mix.tempo, @sample_rate)
  @voices.retain(voice => not voice.is_over())
  hold_only(@mix.sounding_at(@tick), edit @voices)
}

// Releases the voices whose notes aren't wanted, and starts one for each wanted note that has none.
fn hold_only(wanted: [Sounding], edit voices: List<Voice>, is_late: Bool = false) {
  claim every sounding: Sounding { holds(voices, sounding) == wanted.has(sounding) }

  for edit voice in voices {
    if not wanted.has(voice.sounding) { voice.release() }
  }

  for sounding in wanted {
    if not voices.any(voice => voice.is_held() and voice.sounding == sounding) {
      voices.push(Voice(sounding, is_late: is_late))
    }
  }
}

fn samples_per_tick(tempo: Tempo, sample_rate: F64) -> F64 {
  beats_a_second = F64(tempo.units) / 100.0 / 60.0
  sample_rate / beats_a_second / F64(ticks_per_beat)
}
