// The clash rule, which judges the notes on each strong beat against the chord that's playing.
import ./arranging { Part }
import ./timing { Note, halves_per_bar, ticks_per_beat, ticks_per_half }
import ../music/charts { Chart }
import ../music/chords { Chord }
import ../music/patterns { Instrument }
import ../music/pitches { class_of }

part proofs/clashing

// How a note sits on a chord, from best to worst.
pub table Verdict | label: Str {
  rest            | "rest"
  in_chord        | "in the chord"
  tension         | "tension"
  clash           | "clash"
}

// A note outside the chord clashes if it's a semitone from one of the chord's, in any octave. In
// the bass it always clashes, since it turns the chord into another.
pub fn judge(pitch: Int, chord: Chord, instrument: Instrument) -> Verdict {
  claim never panics

  spec is_outside = every tone in chord.tones { (pitch - tone) % 12 != 0 }
  spec rubs = any tone in chord.tones {
    (pitch - tone + 1) % 12 == 0 or (pitch - tone - 1) % 12 == 0
  }

  claim (result == :clash)
    == (instrument != :drums and is_outside and (rubs or instrument == :bass))

  if instrument == :drums { return :rest }
  if chord.has(pitch) { return :in_chord }
  if instrument == :bass or chord.has(class_of(pitch) - 1) or chord.has(class_of(pitch) + 1) {
    :clash
  } else {
    :tension
  }
}

pub fn judge_at(tick: Int, note: Note, instrument: Instrument, chart: Chart) -> Verdict {
  claim if tick >= 0 {
    result == judge(note.pitch, chord_at(tick, chart), instrument)
  }

  judge(note.pitch, chart.chord_on(tick / ticks_per_beat), instrument)
}

// Each half is judged by the notes that sound at one tick. That's its strong beat, or if that's
// silent, the first tick in the half at which something is struck. A rest has none.
pub fn judged_ticks(part: Part) -> List<Int?> {
  claim result.size == part.bars * halves_per_bar
  claim every half in 0..result.size { is_first_sound(result[half], part.notes, half) }

  var ticks: List<Int?> = List.filled(part.bars * halves_per_bar, none)
  for index, note in part.notes {
    invariant every half in 0..ticks.size { is_first_sound(ticks[half], part.notes[..index], half) }

    for half in note.first_half()..note.end_half() {
      tick = max(note.start, half * ticks_per_half)
      ticks[half] = min(tick, ticks[half] else tick)
    }
  }

  ticks
}

// Gives each half's strong beat the worst verdict of the notes that sound on it, even if they were
// struck earlier, or else of those that stand in for it.
pub fn judge_strong_beats(part: Part, chart: Chart) -> List<Verdict> {
  claim result.size == part.bars * halves_per_bar
  claim every half in 0..result.size {
    (result[half] == :clash) == has_clash(part.notes, half, part.instrument, chart)
  }

  claim every half in 0..result.size {
    is_heard = any note in part.notes { sounds_on(note, half) or stands_in(note, part.notes, half) }
    (result[half] == :rest) == (part.instrument == :drums or not is_heard)
  }

  // However a line times its notes, it can't get through half a bar on wrong ones alone.
  claim every half in 0..result.size {
    if is_all_wrong(part, half, chart) { result[half] == :clash }
  }

  ticks = judged_ticks(part)
  var verdicts = List.filled(ticks.size, Verdict.rest)
  for index, note in part.notes {
    invariant every half in 0..ticks.size {
      is_worst(verdicts[half], part.notes[..index], ticks[half], part.instrument, chart)
    }

    for half in note.first_half()..note.end_half() {
      invariant every other in 0..ticks.size {
        done = part.notes[..if other < half { index + 1 } else { index }]
        is_worst(verdicts[other], done, ticks[other], part.instrument, chart)
      }

      tick = max(note.start, half * ticks_per_half)
      if ticks[half] != tick { continue }
      verdict = judge_at(tick, note, part.instrument, chart)
      if Int(verdict) > Int(verdicts[half]) { verdicts[half] = verdict }
    }
  }

  verdicts
}

// Judges one half by itself, for when a few notes are to be tried on it.
pub fn clashes_on(half: Int, notes: [Note], instrument: Instrument, chart: Chart) -> Bool {
  claim if half >= 0 { result == has_clash(notes, half, instrument, chart) }

  from = half * ticks_per_half
  to = from + ticks_per_half
  var tick = to
  for index, note in notes {
    invariant is_first_sound(if tick < to { some(tick) } else { none }, notes[..index], half)
    invariant from <= tick <= to

    if from < note.end { tick = min(tick, max(note.start, from)) }
  }

  tick < to and notes.any(note => {
    note.start <= tick < note.end and judge_at(tick, note, instrument, chart) == :clash
  })
}

// The rest is the rule as README.md gives it, which is written apart from the code that keeps it.

// How many of the strong beats clash.
pub spec fn clashes_of(part: Part, chart: Chart) -> Int {
  clashing_beats(part, chart).count(it => it)
}

pub spec fn clashing_beats(part: Part, chart: Chart) -> List<Bool> {
  range_list(0, part.bars * halves_per_bar)
    .map(half => half >= 0 and has_clash(part.notes, half, part.instrument, chart))
}

pub spec fn has_clash(notes: [Note], half: Int, instrument: Instrument, chart: Chart) -> Bool {
  any note in notes {
    on_the_beat = chord_at(half * ticks_per_half, chart)
    (sounds_on(note, half) and judge(note.pitch, on_the_beat, instrument) == :clash)
      or (stands_in(note, notes, half)
        and judge(note.pitch, chord_at(note.start, chart), instrument) == :clash)
  }
}

spec fn sounds_on(note: Note, half: Int) -> Bool { note.start <= half * ticks_per_half < note.end }

// Nothing sounds on the strong beat, and nothing is struck sooner after it than this note.
spec fn stands_in(note: Note, notes: [Note], half: Int) -> Bool {
  tick = half * ticks_per_half
  tick < note.start < tick + ticks_per_half and every other in notes {
    not sounds_on(other, half) and not (tick < other.start < note.start)
  }
}

// Something is played in this half, and all of it clashes all the while.
spec fn is_all_wrong(part: Part, half: Int, chart: Chart) -> Bool {
  (from, to) = (half * ticks_per_half, (half + 1) * ticks_per_half)
  is_played = any note in part.notes { note.start < to and from < note.end }
  is_played and every note in part.notes {
    every tick in max(from, note.start)..min(to, note.end) {
      judge(note.pitch, chord_at(tick, chart), part.instrument) == :clash
    }
  }
}

pub spec fn chord_at(tick: Int, chart: Chart) -> read Chord {
  chart.beats[tick / ticks_per_beat % chart.beats.size]
}
