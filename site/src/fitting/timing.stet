// The song's time, which is counted in ticks, beats, halves of a bar and bars, each from 0.
import ../music/charts { beats_per_bar }
import ../music/patterns { Velocity }

pub const ticks_per_beat = 8
pub const ticks_per_bar = ticks_per_beat * beats_per_bar

// A half begins with a strong beat, which is the first or the third of its bar. Clashes are judged,
// and recuts are cut, by halves.
pub const halves_per_bar = 2
pub const beats_per_half = beats_per_bar / halves_per_bar
pub const ticks_per_half = ticks_per_beat * beats_per_half

// A note in the song's time, which sounds from the tick `start` until just before `end`.
pub data Note { start: Int, end: Int, pitch: Int, velocity: Velocity } where start < end

// A note sounds during the beats `first_beat()..end_beat()`, and likewise for halves.
pub fn Note.first_beat(self) -> Int { @start / ticks_per_beat }
pub fn Note.end_beat(self) -> Int { @end.ceil_div(ticks_per_beat) }
pub fn Note.first_half(self) -> Int { @start / ticks_per_half }
pub fn Note.end_half(self) -> Int { @end.ceil_div(ticks_per_half) }

// How long the note sounds during one of its beats.
pub fn Note.ticks_in(self, beat: Int) -> Int {
  min(@end, (beat + 1) * ticks_per_beat) - max(@start, beat * ticks_per_beat)
}
