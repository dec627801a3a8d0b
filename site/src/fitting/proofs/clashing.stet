// What the loops that judge strong beats have found so far.
part of clashing

// `found` is the first tick from this strong beat to the next at which any of the notes sounds.
spec fn is_first_sound(found: Int?, notes: [Note], strong_beat: Int) -> Bool {
  tick = found else return every note in notes { not is_heard_from(note, strong_beat) }
  from = strong_beat * ticks_per_strong_beat
  (any note in notes {
    is_heard_from(note, strong_beat) and max(note.start, from) == tick
  })
    and every note in notes {
      if is_heard_from(note, strong_beat) { tick <= max(note.start, from) }
    }
}

// Some of the note is between this strong beat and the next.
spec fn is_heard_from(note: Note, strong_beat: Int) -> Bool {
  note.start < (strong_beat + 1) * ticks_per_strong_beat
    and strong_beat * ticks_per_strong_beat < note.end
}

// The verdict is a clash, or a rest, just when the notes that sound at that tick make it one.
spec fn is_worst(
  verdict: Verdict,
  notes: [Note],
  judged_tick: Int?,
  instrument: Instrument,
  chart: Chart,
) -> Bool {
  tick = judged_tick else return verdict == :rest
  sounds = any note in notes { note.start <= tick < note.end }
  clashes = any note in notes {
    note.start <= tick < note.end and judge_at(tick, note, instrument, chart) == :clash
  }

  (verdict == :clash) == clashes and (verdict == :rest) == (instrument == :drums or not sounds)
}
