// Lays a version of a loop over the song's bars, as it was written. Only notes that come from here
// or from splicing.stet are scored, drawn or played as a loop.
import ./timing { Note, ticks_per_bar }
import ./versions { Feel, Version }
import ../music/charts { Chart }
import ../music/patterns { Instrument, Pattern, steps_per_bar }

// What one instrument plays, in order. After `bars` of the song's bars it begins again. The song's
// own chords have no `loop_id`. Only a recut has `sources`, which say for each half of a bar which
// of the loop's bars fills it, counting from 0.
pub data Part {
  loop_id: Int?,
  instrument: Instrument,
  bars: Int,
  notes: List<Note>,
  sources: List<Int> = [],
}

// A loop that's shorter than the chart repeats, and is cut off where the chart ends. One that's
// longer has the chords go round until all of it has been heard.
pub fn arrange(pattern: Pattern, version: Version, chart: Chart) -> Part {
  claim result.loop_id == pattern.id and result.instrument == pattern.instrument
  claim is_shifted(result.notes, pattern, version.shift) and result.sources.is_empty()
  claim result.bars % chart.bars() == 0
    and result.bars == length_in_bars(pattern, version.feel, chart)

  // There are enough rounds of the chords for the whole loop, and not one more.
  spec loop_ticks = in_ticks(pattern.bars * steps_per_bar, version.feel)
  spec part_ticks = result.bars * ticks_per_bar
  claim part_ticks - chart.bars() * ticks_per_bar < loop_ticks <= part_ticks

  // Every repeat has the loop's rhythm and accents, and only the part's end cuts a note short.
  claim every i in 0..result.notes.size {
    written = pattern.notes[i % pattern.notes.size]
    start = start_of(i, pattern, version.feel)
    result.notes[i].start == start
      and result.notes[i].end == min(start + in_ticks(written.steps, version.feel), part_ticks)
      and result.notes[i].velocity == written.velocity
  }

  // The repeats fill the part, since the next note would be too late for it.
  claim start_of(result.notes.size, pattern, version.feel) >= part_ticks

  // No note is scored that couldn't be heard, or that would hang over into the next round.
  claim every note in result.notes { 0 <= note.start < note.end <= part_ticks }

  pattern_ticks = pattern.bars * steps_per_bar * version.feel.ticks_per_step
  bars = length_in_bars(pattern, version.feel, chart)
  last_tick = bars * ticks_per_bar
  var notes = List<Note>()
  loop {
    repeats = notes.size / pattern.notes.size
    written = pattern.notes[notes.size % pattern.notes.size]
    start = repeats * pattern_ticks + written.step * version.feel.ticks_per_step
    if start >= last_tick { break }
    notes.push(Note {
      start,
      end: min(start + written.steps * version.feel.ticks_per_step, last_tick),
      pitch: written.pitch + version.shift,
      velocity: written.velocity,
    })
  }

  Part { loop_id: pattern.id, instrument: pattern.instrument, bars, notes }
}

// How many of the song's bars a version lasts for.
pub fn length_in_bars(pattern: Pattern, feel: Feel, chart: Chart) -> Int {
  pattern_ticks = pattern.bars * steps_per_bar * feel.ticks_per_step
  pattern_ticks.ceil_div(chart.bars() * ticks_per_bar) * chart.bars()
}

// Every note of the loop is there, in order, and each has moved by the same number of semitones.
pub spec fn is_shifted(notes: [Note], pattern: Pattern, semitones: Int) -> Bool {
  notes.size >= pattern.notes.size and every i in 0..notes.size {
    notes[i].pitch == pattern.notes[i % pattern.notes.size].pitch + semitones
  }
}

// When the note with this index would start, if the loop went round for ever.
pub spec fn start_of(index: Int, pattern: Pattern, feel: Feel) -> Int {
  bars_before = index / pattern.notes.size * pattern.bars
  in_ticks(bars_before * steps_per_bar + pattern.notes[index % pattern.notes.size].step, feel)
}

// What each feel means, which is written apart from the table that the code reads.
pub spec fn in_ticks(steps: Int, feel: Feel) -> Int {
  as_written = steps * (ticks_per_bar / steps_per_bar)
  match feel {
    :half => as_written * 2
    :normal => as_written
    :double => as_written / 2
  }
}

// How many times a bar something is struck, rounded up. The notes of a chord count as one hit.
pub fn Part.hits_per_bar(self) -> Int {
  var hits = 0
  for index, note in @notes {
    if index == 0 or note.start != @notes[index - 1].start { hits += 1 }
  }

  hits.ceil_div(@bars)
}
