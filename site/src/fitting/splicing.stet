// Plays a loop's bars in another order. Every cut is on a strong beat, so time is counted here in
// halves of the song's bar.
import ./arranging { Part, in_ticks }
import ./timing { Note, halves_per_bar, ticks_per_half }
import ./versions { Feel, Version }
import ../music/patterns { Pattern, WrittenNote, steps_per_bar }

part proofs/splicing

// The song from the half `from` until just before `to`, which is filled from the same place in the
// loop's bar `source`. It has none of the loop's bar lines inside it.
pub data Excerpt { from: Int, to: Int, source: Int }

// How long one of the loop's bars lasts.
pub table halves_per_loop_bar(feel: Feel) -> Int {
  :half   => 4
  :normal => 2
  :double => 1
}

// `sources` has the loop's bar for each half of the song's.
pub fn splice(pattern: Pattern, version: Version, sources: [Int]) -> Part {
  claim result.loop_id == pattern.id and result.instrument == pattern.instrument
  claim result.sources == sources and result.bars == sources.size / halves_per_bar
  claim is_cut_from(result.notes, pattern, version, sources)

  // Nothing is left out either, so each half sounds just as its bar of the loop does.
  claim follows(result.notes, pattern, version, sources)

  loop_bars = split_into_bars(pattern, version)
  joined = excerpts(sources, version.feel)
  var notes = List<Note>()
  for excerpt in joined {
    added = excerpt.notes(loop_bars, version.feel)

    // Each excerpt adds nothing but its own bar's notes, and all of those.
    prove every note in added { is_from_bar(note, loop_bars, version.feel, sources) }
    prove has_all_of(added, loop_bars[excerpt.source], version.feel, excerpt)
    notes.append(added)
  }

  proof is_whole(notes, loop_bars, joined, pattern, version, sources)

  Part {
    loop_id: pattern.id,
    instrument: pattern.instrument,
    bars: sources.size / halves_per_bar,
    notes,
    sources,
  }
}

// Every note is all or part of one of the loop's own, at its place in the bar that it's said to
// come from, and all have moved by the same number of semitones.
pub spec fn is_cut_from(notes: [Note], pattern: Pattern, version: Version, sources: [Int]) -> Bool {
  every note in notes {
    0 <= note.start and note.end <= sources.size * ticks_per_half and any written in pattern.notes {
      is_part_of(note, written, version, sources[note.start / ticks_per_half])
    }
  }
}

spec fn is_part_of(note: Note, written: WrittenNote, version: Version, source: Int) -> Bool {
  start = tick_in_loop(note.start, source, version.feel)
  in_ticks(written.step, version.feel) <= start
    and start + note.end - note.start <= in_ticks(written.step + written.steps, version.feel)
    and note.pitch == written.pitch + version.shift
    and note.velocity == written.velocity
}

// The place in the loop's bar `source` that's the same as the song's `tick`.
spec fn tick_in_loop(tick: Int, source: Int, feel: Feel) -> Int {
  in_ticks(source * steps_per_bar, feel) + tick_in_bar(tick, feel)
}

pub spec fn tick_in_bar(tick: Int, feel: Feel) -> Int {
  match feel {
    :half => tick % 64
    :normal => tick % 32
    :double => tick % 16
  }
}

pub spec fn sounds(notes: [Note], pitch: Int, tick: Int) -> Bool {
  any note in notes { note.start <= tick < note.end and note.pitch == pitch }
}

// The pitch would sound at the song's tick, if that came from the loop's bar `source`.
pub spec fn is_due(pattern: Pattern, version: Version, source: Int, pitch: Int, tick: Int) -> Bool {
  at = tick_in_loop(tick, source, version.feel)
  any written in pattern.notes {
    start = in_ticks(written.step, version.feel)
    end = in_ticks(written.step + written.steps, version.feel)
    start <= at < end and written.pitch + version.shift == pitch
  }
}

pub spec fn plays_bar(
  notes: [Note],
  pattern: Pattern,
  version: Version,
  source: Int,
  half: Int,
) -> Bool {
  every tick in half * ticks_per_half..(half + 1) * ticks_per_half {
    every pitch: Int {
      sounds(notes, pitch, tick) == is_due(pattern, version, source, pitch, tick)
    }
  }
}

pub spec fn follows(notes: [Note], pattern: Pattern, version: Version, sources: [Int]) -> Bool {
  every half, source in sources { plays_bar(notes, pattern, version, source, half) }
}

// Halves that go on through the same bar of the loop are one excerpt, so that its notes carry on.
fn excerpts(sources: [Int], feel: Feel) -> List<Excerpt> {
  claim divides(result, sources, feel)

  var found = List<Excerpt>()
  for half, source in sources {
    // The last excerpt reaches this half, so it can be extended over it.
    invariant if half > 0 { found.size > 0 and found[found.size - 1].to == half }

    if half % halves_per_loop_bar(feel) > 0 and source == sources[half - 1] {
      found[found.size - 1].to += 1
    } else {
      found.push(Excerpt { from: half, to: half + 1, source })
    }
  }

  found
}

// The shifted notes that sound in each of the loop's bars, in ticks from the start of that bar.
pub fn split_into_bars(pattern: Pattern, version: Version) -> List<List<Note>> {
  claim are_bars_of(result, pattern, version)

  ticks = version.feel.ticks_per_step
  List.filled_by(pattern.bars, bar => {
    first = bar * steps_per_bar
    pattern.notes
      .filter(it => it.step < first + steps_per_bar and first < it.step + it.steps)
      .map(it => Note {
        start: (it.step - first) * ticks,
        end: (it.step + it.steps - first) * ticks,
        pitch: it.pitch + version.shift,
        velocity: it.velocity,
      })
  })
}

// A note that began earlier is struck afresh, and one that would last longer is cut short.
pub fn Excerpt.notes(self, loop_bars: [List<Note>], feel: Feel) -> List<Note> {
  proved require @is_in_one_bar(feel)

  claim 0 <= @source < loop_bars.size
  claim @is_played_by(result, loop_bars[@source], feel)
  claim every note in result {
    @from * ticks_per_half <= note.start
      and note.end <= @to * ticks_per_half
      and is_taken_from(note, loop_bars[@source], feel)
  }

  bar_line = (@from - @from % halves_per_loop_bar(feel)) * ticks_per_half
  loop_bars[@source].filter_map(note => {
    start = max(bar_line + note.start, @from * ticks_per_half)
    end = min(bar_line + note.end, @to * ticks_per_half)
    if start < end { Note { ..note, start, end } } else { none }
  })
}
