// What the loops that judge each half have found so far.
part of clashing

// `found` is the first tick in this half at which any of the notes sounds.
spec fn is_first_sound(found: Int?, notes: [Note], half: Int) -> Bool {
  tick = found else return every note in notes { not is_heard_in(note, half) }
  from = half * ticks_per_half
  (any note in notes { is_heard_in(note, half) and max(note.start, from) == tick })
    and every note in notes {
      if is_heard_in(note, half) { tick <= max(note.start, from) }
    }
}

// Some of the note is in this half.
spec fn is_heard_in(note: Note, half: Int) -> Bool {
  note.start < (half + 1) * ticks_per_half and half * ticks_per_half < note.end
}

// The verdict is a clash, or a rest, just when the notes that sound at that tick make it one.
spec fn is_worst(
  verdict: Verdict,
  notes: [Note],
  judged_tick: Int?,
  instrument: Instrument,
  chart: Chart,
) -> Bool {
  tick = judged_tick else return verdict == :rest
  sounds = any note in notes { note.start <= tick < note.end }
  clashes = any note in notes {
    note.start <= tick < note.end and judge_at(tick, note, instrument, chart) == :clash
  }

  (verdict == :clash) == clashes and (verdict == :rest) == (instrument == :drums or not sounds)
}
