// Plays a loop's bars in another order. Every cut is on a strong beat, so time is counted here in
// halves of the song's bar.
import ./arranging { Note, Part }
import ./scoring { strong_beats_per_bar, ticks_per_strong_beat }
import ./versions { Feel, Version }
import ../music/patterns { Pattern, steps_per_bar }

// The song from the half `from` until just before `to`, which is filled from the same place in the
// loop's bar `source`. It has none of the loop's bar lines inside it.
pub data Excerpt { from: Int, to: Int, source: Int }

// How long one of the loop's bars lasts.
pub table halves_per_bar(feel: Feel) -> Int {
  :half   => 4
  :normal => 2
  :double => 1
}

// `sources` has the loop's bar for each half of the song's.
pub fn splice(pattern: Pattern, version: Version, sources: [Int]) -> Part {
  loop_bars = bars_of(pattern, version)
  notes = excerpts(sources, version.feel).flat_map(it => it.notes(loop_bars, version.feel))
  Part {
    loop_id: pattern.id,
    instrument: pattern.instrument,
    bars: sources.size / strong_beats_per_bar,
    notes,
    sources,
  }
}

// Halves that go on through the same bar of the loop are one excerpt, so that its notes carry on.
fn excerpts(sources: [Int], feel: Feel) -> List<Excerpt> {
  var found = List<Excerpt>()
  for half, source in sources {
    if half % halves_per_bar(feel) > 0 and source == sources[half - 1] {
      found[found.size - 1].to += 1
    } else {
      found.push(Excerpt { from: half, to: half + 1, source })
    }
  }

  found
}

// The shifted notes that sound in each of the loop's bars, in ticks from the start of that bar.
pub fn bars_of(pattern: Pattern, version: Version) -> List<List<Note>> {
  ticks = version.feel.ticks_per_step
  List.filled_by(pattern.bars, bar => {
    first = bar * steps_per_bar
    pattern.notes
      .filter(it => it.step < first + steps_per_bar and first < it.step + it.steps)
      .map(it => Note {
        start: (it.step - first) * ticks,
        end: (it.step + it.steps - first) * ticks,
        pitch: it.pitch + version.shift,
        velocity: it.velocity,
      })
  })
}

// A note that began earlier is struck afresh, and one that would last longer is cut short.
pub fn Excerpt.notes(self, loop_bars: [List<Note>], feel: Feel) -> List<Note> {
  bar_line = (@from - @from % halves_per_bar(feel)) * ticks_per_strong_beat
  loop_bars[@source].filter_map(note => {
    start = max(bar_line + note.start, @from * ticks_per_strong_beat)
    end = min(bar_line + note.end, @to * ticks_per_strong_beat)
    if start < end { Note { ..note, start, end } } else { none }
  })
}
