// Why choosing for each piece by itself gives the whole recut the fewest clashes.
part of recutting

// No other bar would clash less in the piece that begins with this half.
spec fn is_cleanest(
  source: Int,
  half: Int,
  pattern: Pattern,
  version: Version,
  chart: Chart,
) -> Bool {
  every other in 0..pattern.bars {
    clashes_in_piece(source, half, pattern, version, chart)
      <= clashes_in_piece(other, half, pattern, version, chart)
  }
}

spec fn clashes_in_piece(
  source: Int,
  half: Int,
  pattern: Pattern,
  version: Version,
  chart: Chart,
) -> Int {
  is_whole_bar = not is_cut_at(half + 1, version.feel, chart)
  one_if(would_clash(source, half, pattern, version, chart))
    + one_if(is_whole_bar and would_clash(source, half + 1, pattern, version, chart))
}

spec fn one_if(condition: Bool) -> Int {
  if condition { 1 } else { 0 }
}

// The first thing that this bar of the loop would play in the half is a clash.
spec fn would_clash(
  source: Int,
  half: Int,
  pattern: Pattern,
  version: Version,
  chart: Chart,
) -> Bool {
  opaque

  from = half * ticks_per_strong_beat
  any tick in from..from + ticks_per_strong_beat {
    (any pitch: Int {
      is_due(pattern, version, source, pitch, tick)
        and judge(pitch, chord_at(tick, chart), pattern.instrument) == :clash
    })
      and every earlier in from..tick {
        every pitch: Int { not is_due(pattern, version, source, pitch, earlier) }
      }
  }
}

// A strong beat's verdict depends on nothing outside its own half of the bar.
proof fn clashes_as_its_bar(
  notes: [Note],
  source: Int,
  half: Int,
  pattern: Pattern,
  version: Version,
  chart: Chart,
) {
  require half >= 0 and plays_bar(notes, pattern, version, source, half)

  claim has_clash(notes, half, pattern.instrument, chart)
    == would_clash(source, half, pattern, version, chart)

  proof clashes_at_first_sound(notes, half, pattern.instrument, chart)
}

spec fn clashes_first_at(
  tick: Int,
  notes: [Note],
  half: Int,
  instrument: Instrument,
  chart: Chart,
) -> Bool {
  (any pitch: Int {
    sounds(notes, pitch, tick) and judge(pitch, chord_at(tick, chart), instrument) == :clash
  })
    and every earlier in half * ticks_per_strong_beat..tick {
      every pitch: Int { not sounds(notes, pitch, earlier) }
    }
}

// A beat is judged by the first tick that has a sound, whether that's the beat or a stand-in.
proof fn clashes_at_first_sound(notes: [Note], half: Int, instrument: Instrument, chart: Chart) {
  require half >= 0

  spec from = half * ticks_per_strong_beat
  claim has_clash(notes, half, instrument, chart)
    == any tick in from..from + ticks_per_strong_beat {
      clashes_first_at(tick, notes, half, instrument, chart)
    }

  prove every note in notes { sounds(notes, note.pitch, note.start) }
  prove every note in notes {
    if note.start <= from < note.end { sounds(notes, note.pitch, from) }
  }

  prove every note in notes {
    if sounds_on(note, half) and judge(note.pitch, chord_at(from, chart), instrument) == :clash {
      clashes_first_at(from, notes, half, instrument, chart)
    }
  }

  prove every note in notes {
    if stands_in(note, notes, half)
        and judge(note.pitch, chord_at(note.start, chart), instrument) == :clash {
      clashes_first_at(note.start, notes, half, instrument, chart)
    }
  }

  prove every tick in from..from + ticks_per_strong_beat {
    if clashes_first_at(tick, notes, half, instrument, chart) {
      has_clash(notes, half, instrument, chart)
    }
  }
}
