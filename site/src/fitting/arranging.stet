// Lays a version of a loop over the song's bars. Only notes that come from here are scored, drawn
// or played as a loop.
import ./versions { Feel, Version }
import ../music/charts { Chart, beats_per_bar }
import ../music/patterns { Instrument, Pattern, Velocity, steps_per_bar }

pub const ticks_per_beat = 8
pub const ticks_per_bar = ticks_per_beat * beats_per_bar

// A note in the song's time, which sounds from the tick `start` until just before `end`.
pub data Note { start: Int, end: Int, pitch: Int, velocity: Velocity }

// What one instrument plays, in order. After `bars` of the song's bars it begins again.
pub data Part { instrument: Instrument, bars: Int, notes: List<Note> }

// A loop that's shorter than the chart repeats, and is cut off where the chart ends. One that's
// longer has the chords go round until all of it has been heard.
pub fn arrange(pattern: Pattern, version: Version, chart: Chart) -> Part {
  claim result.instrument == pattern.instrument
  claim is_shifted(result.notes, pattern, version.shift)
  claim keeps_rhythm(result.notes, pattern, version.feel)
  claim result.bars % chart.bars() == 0

  pattern_ticks = pattern.bars * steps_per_bar * version.feel.ticks_per_step
  bars = pattern_ticks.ceil_div(chart.bars() * ticks_per_bar) * chart.bars()
  last_tick = bars * ticks_per_bar
  var notes = List<Note>()
  loop {
    repeats = notes.size / pattern.notes.size
    written = pattern.notes[notes.size % pattern.notes.size]
    start = repeats * pattern_ticks + written.step * version.feel.ticks_per_step
    if start >= last_tick { break }
    notes.push(Note {
      start,
      end: min(start + written.steps * version.feel.ticks_per_step, last_tick),
      pitch: written.pitch + version.shift,
      velocity: written.velocity,
    })
  }

  Part { instrument: pattern.instrument, bars, notes }
}

// Every note of the loop is there, in order, and each has moved by the same number of semitones.
pub spec fn is_shifted(notes: [Note], pattern: Pattern, semitones: Int) -> Bool {
  notes.size >= pattern.notes.size and every i in 0..notes.size {
    notes[i].pitch == pattern.notes[i % pattern.notes.size].pitch + semitones
  }
}

// The first time through, every note starts and ends where it was written, at the feel's speed.
spec fn keeps_rhythm(notes: [Note], pattern: Pattern, feel: Feel) -> Bool {
  every i in 0..pattern.notes.size {
    written = pattern.notes[i]
    notes[i].start == written.step * feel.ticks_per_step
      and notes[i].end == (written.step + written.steps) * feel.ticks_per_step
  }
}

// How many times a bar something is struck, rounded up. The notes of a chord count as one hit.
pub fn Part.hits_per_bar(self) -> Int {
  var hits = 0
  for index, note in @notes {
    if index == 0 or note.start != @notes[index - 1].start { hits += 1 }
  }

  hits.ceil_div(@bars)
}
