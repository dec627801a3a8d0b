// Why a splice has just the loop's notes. It goes from the loop to its bars, and from those to
// excerpts.
part of splicing

pub spec fn are_bars_of(loop_bars: [List<Note>], pattern: Pattern, version: Version) -> Bool {
  loop_bars.size == pattern.bars
    and every bar, notes in loop_bars { is_bar_of(notes, pattern, version, bar) }
}

// The notes are those of the loop that sound in this bar, counted from its start.
spec fn is_bar_of(notes: [Note], pattern: Pattern, version: Version, bar: Int) -> Bool {
  first = bar * steps_per_bar
  (every note in notes {
    any written in pattern.notes { is_moved(note, written, version, bar) }
  })
    and every written in pattern.notes {
      if written.step < first + steps_per_bar and first < written.step + written.steps {
        any note in notes { is_moved(note, written, version, bar) }
      }
    }
}

spec fn is_moved(note: Note, written: WrittenNote, version: Version, bar: Int) -> Bool {
  step = written.step - bar * steps_per_bar
  note.start == in_ticks(step, version.feel)
    and note.end == in_ticks(step + written.steps, version.feel)
    and note.pitch == written.pitch + version.shift
    and note.velocity == written.velocity
}

// The excerpts leave no gap, and each has the bar that was asked for throughout.
spec fn divides(excerpts: [Excerpt], sources: [Int], feel: Feel) -> Bool {
  has_no_gap = every half in 0..sources.size {
    any excerpt in excerpts { excerpt.from <= half < excerpt.to }
  }

  has_no_gap and every excerpt in excerpts {
    excerpt.is_in_one_bar(feel)
      and excerpt.to <= sources.size
      and every half in excerpt.from..excerpt.to { sources[half] == excerpt.source }
  }
}

pub spec fn Excerpt.is_in_one_bar(self, feel: Feel) -> Bool {
  0 <= @from < @to
    and tick_in_bar(@from * ticks_per_half, feel) + (@to - @from) * ticks_per_half
      <= in_ticks(steps_per_bar, feel)
}

// In this half, the notes sound as one of the loop's bars does.
pub spec fn plays(notes: [Note], bar: [Note], feel: Feel, half: Int) -> Bool {
  every tick in half * ticks_per_half..(half + 1) * ticks_per_half {
    every pitch: Int {
      sounds(notes, pitch, tick) == sounds(bar, pitch, tick_in_bar(tick, feel))
    }
  }
}

pub spec fn Excerpt.is_played_by(self, notes: [Note], bar: [Note], feel: Feel) -> Bool {
  every half in @from..@to { plays(notes, bar, feel, half) }
}

pub proof fn plays_its_bar(
  notes: [Note],
  bar: [Note],
  pattern: Pattern,
  version: Version,
  source: Int,
  half: Int,
) {
  require half >= 0
    and is_bar_of(bar, pattern, version, source)
    and plays(notes, bar, version.feel, half)

  claim plays_bar(notes, pattern, version, source, half)
}

spec fn is_taken_from(note: Note, bar: [Note], feel: Feel) -> Bool {
  start = tick_in_bar(note.start, feel)
  any whole in bar {
    whole.start <= start
      and start + note.end - note.start <= whole.end
      and note.pitch == whole.pitch
      and note.velocity == whole.velocity
  }
}

// The note lies inside one bar of the loop, which is the source of every half that it sounds in.
spec fn is_from_bar(note: Note, loop_bars: [List<Note>], feel: Feel, sources: [Int]) -> Bool {
  0 <= note.start and note.end <= sources.size * ticks_per_half and {
    source = sources[note.start / ticks_per_half]
    start = tick_in_bar(note.start, feel)
    0 <= source < loop_bars.size
      and start + note.end - note.start <= in_ticks(steps_per_bar, feel)
      and (every tick in note.start..note.end { sources[tick / ticks_per_half] == source })
      and is_taken_from(note, loop_bars[source], feel)
  }
}

spec fn has_all_of(notes: [Note], bar: [Note], feel: Feel, excerpt: Excerpt) -> Bool {
  every tick in excerpt.from * ticks_per_half..excerpt.to * ticks_per_half {
    every pitch: Int {
      if sounds(bar, pitch, tick_in_bar(tick, feel)) { sounds(notes, pitch, tick) }
    }
  }
}

// Nothing sounds that shouldn't, and every excerpt is all there, so the two are the same.
proof fn is_whole(
  notes: [Note],
  loop_bars: [List<Note>],
  joined: [Excerpt],
  pattern: Pattern,
  version: Version,
  sources: [Int],
) {
  require are_bars_of(loop_bars, pattern, version) and divides(joined, sources, version.feel)
  require every note in notes { is_from_bar(note, loop_bars, version.feel, sources) }
  require every done in joined {
    0 <= done.source < loop_bars.size
      and has_all_of(notes, loop_bars[done.source], version.feel, done)
  }

  claim follows(notes, pattern, version, sources)
  claim is_cut_from(notes, pattern, version, sources)

  prove every half, source in sources {
    0 <= source < pattern.bars and plays(notes, loop_bars[source], version.feel, half)
  }

  prove every half, source in sources { plays_bar(notes, pattern, version, source, half) } by {
    plays_its_bar(notes, loop_bars[source], pattern, version, source, half)
  }
}
