// Why choosing for each piece by itself gives the whole recut the fewest clashes.
part of recutting

spec fn Piece.is_whole(self, feel: Feel, chart: Chart) -> Bool {
  @from >= 0
    and @to - @from == halves_per_bar - one_if(is_cut_at(@from + 1, feel, chart))
    and @place * ticks_per_half == tick_in_bar(@from * ticks_per_half, feel)
    and @chords.size == beats_per_half * (@to - @from)
    and every beat, chord in @chords {
      chord == chord_at(@from * ticks_per_half + beat * ticks_per_beat, chart)
    }
}

spec fn Judged.is_right(self, pattern: Pattern, version: Version, chart: Chart) -> Bool {
  @piece.is_whole(version.feel, chart) and every source in @best_bars {
    0 <= source < pattern.bars and is_cleanest(source, @piece.from, pattern, version, chart)
  }
}

// A bar of the loop clashes alike wherever it's played over the same chords.
proof fn like_pieces_agree(
  one: Piece,
  other: Piece,
  pattern: Pattern,
  version: Version,
  chart: Chart,
) {
  require one.is_whole(version.feel, chart) and other.is_whole(version.feel, chart)
  require one.is_like(other)

  claim every source in 0..pattern.bars {
    clashes_in_piece(source, one.from, pattern, version, chart)
      == clashes_in_piece(source, other.from, pattern, version, chart)
  } by {
    prove one.chords[0] == other.chords[0] and one.chords[1] == other.chords[1]
    like_halves_agree(source, one.from, other.from, pattern, version, chart)
    like_halves_agree(source, other.from, one.from, pattern, version, chart)
    if one.to == one.from + halves_per_bar {
      prove one.chords[2] == other.chords[2] and one.chords[3] == other.chords[3]
      like_halves_agree(source, one.from + 1, other.from + 1, pattern, version, chart)
      like_halves_agree(source, other.from + 1, one.from + 1, pattern, version, chart)
    }
  }
}

proof fn like_halves_agree(
  source: Int,
  one: Int,
  other: Int,
  pattern: Pattern,
  version: Version,
  chart: Chart,
) {
  spec (from, other_from) = (one * ticks_per_half, other * ticks_per_half)

  require one >= 0 and other >= 0
  require tick_in_bar(from, version.feel) == tick_in_bar(other_from, version.feel)
  require chord_at(from, chart) == chord_at(other_from, chart)
  require chord_at(from + ticks_per_beat, chart) == chord_at(other_from + ticks_per_beat, chart)

  claim if would_clash(source, one, pattern, version, chart) {
    would_clash(source, other, pattern, version, chart)
  }

  spec later = (other - one) * ticks_per_half
  prove every tick in from..from + ticks_per_half {
    chord_at(tick, chart) == chord_at(tick + later, chart)
  }

  prove every tick in from..from + ticks_per_half {
    every pitch: Int {
      is_due(pattern, version, source, pitch, tick)
        == is_due(pattern, version, source, pitch, tick + later)
    }
  }
}

spec fn are_cleanest(sources: [Int], pattern: Pattern, version: Version, chart: Chart) -> Bool {
  every half, source in sources {
    if is_cut_at(half, version.feel, chart) { is_cleanest(source, half, pattern, version, chart) }
  }
}

// No other bar would clash less in the piece that begins with this half.
spec fn is_cleanest(
  source: Int,
  half: Int,
  pattern: Pattern,
  version: Version,
  chart: Chart,
) -> Bool {
  every other in 0..pattern.bars {
    clashes_in_piece(source, half, pattern, version, chart)
      <= clashes_in_piece(other, half, pattern, version, chart)
  }
}

spec fn clashes_in_piece(
  source: Int,
  half: Int,
  pattern: Pattern,
  version: Version,
  chart: Chart,
) -> Int {
  is_whole_bar = not is_cut_at(half + 1, version.feel, chart)
  one_if(would_clash(source, half, pattern, version, chart))
    + one_if(is_whole_bar and would_clash(source, half + 1, pattern, version, chart))
}

spec fn one_if(condition: Bool) -> Int {
  if condition { 1 } else { 0 }
}

// The first thing that this bar of the loop would play in the half is a clash.
spec fn would_clash(
  source: Int,
  half: Int,
  pattern: Pattern,
  version: Version,
  chart: Chart,
) -> Bool {
  opaque

  from = half * ticks_per_half
  any tick in from..from + ticks_per_half {
    (any pitch: Int {
      is_due(pattern, version, source, pitch, tick)
        and judge(pitch, chord_at(tick, chart), pattern.instrument) == :clash
    })
      and every earlier in from..tick {
        every pitch: Int { not is_due(pattern, version, source, pitch, earlier) }
      }
  }
}

// A strong beat's verdict depends on nothing outside its own half of the bar.
proof fn clashes_as_its_bar(
  notes: [Note],
  source: Int,
  half: Int,
  pattern: Pattern,
  version: Version,
  chart: Chart,
) {
  require half >= 0 and plays_bar(notes, pattern, version, source, half)

  claim has_clash(notes, half, pattern.instrument, chart)
    == would_clash(source, half, pattern, version, chart)

  proof clashes_at_first_sound(notes, half, pattern.instrument, chart)
}

spec fn clashes_first_at(
  tick: Int,
  notes: [Note],
  half: Int,
  instrument: Instrument,
  chart: Chart,
) -> Bool {
  (any pitch: Int {
    sounds(notes, pitch, tick) and judge(pitch, chord_at(tick, chart), instrument) == :clash
  })
    and every earlier in half * ticks_per_half..tick {
      every pitch: Int { not sounds(notes, pitch, earlier) }
    }
}

// A beat is judged by the first tick that has a sound, whether that's the beat or a stand-in.
proof fn clashes_at_first_sound(notes: [Note], half: Int, instrument: Instrument, chart: Chart) {
  require half >= 0

  spec from = half * ticks_per_half
  claim has_clash(notes, half, instrument, chart) == any tick in from..from + ticks_per_half {
    clashes_first_at(tick, notes, half, instrument, chart)
  }

  prove every note in notes { sounds(notes, note.pitch, note.start) }
  prove every note in notes {
    if note.start <= from < note.end { sounds(notes, note.pitch, from) }
  }
}

// Each bar of the song is one piece or two, so none of ours has more clashes than the other's.
proof fn clashes_least(
  ours: Part,
  other: Part,
  sources: [Int],
  pattern: Pattern,
  version: Version,
  chart: Chart,
) {
  require ours.instrument == pattern.instrument and other.instrument == pattern.instrument
  require ours.bars == other.bars
    and ours.sources.size == halves_per_bar * ours.bars
    and sources.size == halves_per_bar * ours.bars
  require follows(ours.notes, pattern, version, ours.sources)
    and follows(other.notes, pattern, version, sources)
  require is_choice(ours.sources, pattern, version.feel, chart)
    and is_choice(sources, pattern, version.feel, chart)
  require are_cleanest(ours.sources, pattern, version, chart)

  claim clashes_of(ours, chart) <= clashes_of(other, chart)

  spec (these, those) = (clashing_beats(ours, chart), clashing_beats(other, chart))
  prove every half, source in ours.sources {
    these[half] == would_clash(source, half, pattern, version, chart)
  } by {
    clashes_as_its_bar(ours.notes, source, half, pattern, version, chart)
  }

  prove every half, source in sources {
    those[half] == would_clash(source, half, pattern, version, chart)
  } by {
    clashes_as_its_bar(other.notes, source, half, pattern, version, chart)
  }

  prove every bar in 0..ours.bars { clashes_in_bar(these, bar) <= clashes_in_bar(those, bar) } by {
    spec first = halves_per_bar * bar
    prove clashes_in_piece(ours.sources[first], first, pattern, version, chart)
      <= clashes_in_piece(sources[first], first, pattern, version, chart)
    prove if is_cut_at(first + 1, version.feel, chart) {
      clashes_in_piece(ours.sources[first + 1], first + 1, pattern, version, chart)
        <= clashes_in_piece(sources[first + 1], first + 1, pattern, version, chart)
    }
  }

  proof bars_add_up(these, those, ours.bars)
}

spec fn clashes_in_bar(halves: [Bool], bar: Int) -> Int {
  one_if(halves[halves_per_bar * bar]) + one_if(halves[halves_per_bar * bar + 1])
}

proof fn bars_add_up(these: [Bool], those: [Bool], bars: Int) {
  require 0 <= halves_per_bar * bars <= these.size and these.size == those.size
  require every bar in 0..bars { clashes_in_bar(these, bar) <= clashes_in_bar(those, bar) }

  claim these[..halves_per_bar * bars].count(it => it)
    <= those[..halves_per_bar * bars].count(it => it)

  if bars > 0 { bars_add_up(these, those, bars - 1) }
}

// The loop's bar for each half, as it was written.
spec fn in_order(halves: Int, pattern: Pattern, feel: Feel) -> List<Int> {
  range_list(0, halves).map(half => bar_at(half * ticks_per_half, feel) % pattern.bars)
}

spec fn bar_at(tick: Int, feel: Feel) -> Int {
  match feel {
    :half => tick / 64
    :normal => tick / 32
    :double => tick / 16
  }
}

// The loop as written sounds as a recut would in which no piece had moved.
proof fn written_is_a_choice(written: Part, pattern: Pattern, version: Version, chart: Chart) {
  require repeats(written.notes, pattern, version, written.bars * ticks_per_bar)
    and written.bars >= 0

  spec sources = in_order(halves_per_bar * written.bars, pattern, version.feel)
  claim sources.size == halves_per_bar * written.bars
    and is_choice(sources, pattern, version.feel, chart)
  claim follows(written.notes, pattern, version, sources)

  prove every tick in 0..written.bars * ticks_per_bar {
    every pitch: Int {
      sounds(written.notes, pitch, tick)
        == is_due(pattern, version, bar_at(tick, version.feel) % pattern.bars, pitch, tick)
    }
  } by {
    sounds_in_order(written.notes, pattern, version, written.bars * ticks_per_bar, tick)
  }
}

// This is what `arrange` claims of its notes.
spec fn repeats(notes: [Note], pattern: Pattern, version: Version, last_tick: Int) -> Bool {
  start_of(notes.size, pattern, version.feel) >= last_tick and every i, note in notes {
    written = pattern.notes[i % pattern.notes.size]
    note.start == start_of(i, pattern, version.feel)
      and note.end == min(note.start + in_ticks(written.steps, version.feel), last_tick)
      and note.pitch == written.pitch + version.shift
  }
}

// A tick is in just one round of the loop, and `notes` has all of that round that begins by then.
proof fn sounds_in_order(
  notes: [Note],
  pattern: Pattern,
  version: Version,
  last_tick: Int,
  tick: Int,
) {
  require repeats(notes, pattern, version, last_tick) and 0 <= tick < last_tick

  spec (feel, size) = (version.feel, pattern.notes.size)
  spec (round, source) = (bar_at(tick, feel) / pattern.bars, bar_at(tick, feel) % pattern.bars)
  claim every pitch: Int {
    sounds(notes, pitch, tick) == is_due(pattern, version, source, pitch, tick)
  }

  spec at = in_ticks(source * 16, feel) + tick_in_bar(tick, feel)

  prove every i, note in notes {
    if note.start <= tick < note.end {
      i / size == round and is_due(pattern, version, source, note.pitch, tick)
    }
  } by {
    prove pattern.notes[i % size].step + pattern.notes[i % size].steps <= pattern.bars * 16
  }

  prove every j, written in pattern.notes {
    if in_ticks(written.step, feel) <= at < in_ticks(written.step + written.steps, feel) {
      round * size + j < notes.size
        and notes[round * size + j].start <= tick < notes[round * size + j].end
        and notes[round * size + j].pitch == written.pitch + version.shift
    }
  } by {
    starts_rise(notes.size, round * size + j, pattern, feel)
  }
}

proof fn starts_rise(earlier: Int, later: Int, pattern: Pattern, feel: Feel) {
  require earlier >= 0
  decreases later - earlier

  claim if earlier <= later {
    start_of(earlier, pattern, feel) <= start_of(later, pattern, feel)
  }

  if earlier < later { starts_rise(earlier, later - 1, pattern, feel) }
}
