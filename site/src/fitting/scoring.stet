// Judges an arranged loop against the song's chords.
import ./arranging { Note, Part, ticks_per_beat }
import ./versions { Version }
import ../music/charts { Chart, beats_per_bar }
import ../music/chords { Chord }
import ../music/patterns { Instrument }
import ../music/pitches { class_of }
import ../music/songs { Song }

// The strong beats are the first and the third of each bar.
pub const strong_beats_per_bar = 2
pub const ticks_per_strong_beat = 2 * ticks_per_beat

// How a note sits on a chord, from best to worst.
pub table Verdict | label: Str {
  rest            | "rest"
  in_chord        | "in the chord"
  tension         | "tension"
  clash           | "clash"
}

// A note outside the chord clashes if it's a semitone from one of the chord's, in any octave. In
// the bass it always clashes, since it turns the chord into another.
pub fn judge(pitch: Int, chord: Chord, instrument: Instrument) -> Verdict {
  claim never panics
  claim if chord.has(pitch) or instrument == :drums { result != :clash }

  spec is_outside = every tone in chord.tones { (pitch - tone) % 12 != 0 }
  spec rubs = any tone in chord.tones {
    (pitch - tone + 1) % 12 == 0 or (pitch - tone - 1) % 12 == 0
  }

  claim (result == :clash)
    == (instrument != :drums and is_outside and (rubs or instrument == :bass))

  if instrument == :drums { return :rest }
  if chord.has(pitch) { return :in_chord }
  if instrument == :bass or chord.has(class_of(pitch) - 1) or chord.has(class_of(pitch) + 1) {
    :clash
  } else {
    :tension
  }
}

pub fn judge_at(tick: Int, note: Note, instrument: Instrument, chart: Chart) -> Verdict {
  claim if tick >= 0 {
    result == judge(note.pitch, chord_at(tick, chart), instrument)
  }

  judge(note.pitch, chart.chord_on(tick / ticks_per_beat), instrument)
}

// Each strong beat is judged by the notes that sound at one tick. That's the beat itself, or if
// it's silent, the first tick before the next strong beat at which something is struck. A rest has
// none.
pub fn judged_ticks(part: Part) -> List<Int?> {
  claim result.size == part.bars * strong_beats_per_bar
  claim every beat in 0..result.size { is_first_sound(result[beat], part.notes, beat) }

  var ticks: List<Int?> = List.filled(part.bars * strong_beats_per_bar, none)
  for index, note in part.notes {
    invariant every beat in 0..ticks.size { is_first_sound(ticks[beat], part.notes[..index], beat) }

    for beat in note.start / ticks_per_strong_beat..note.end.ceil_div(ticks_per_strong_beat) {
      tick = max(note.start, beat * ticks_per_strong_beat)
      ticks[beat] = min(tick, ticks[beat] else tick)
    }
  }

  ticks
}

// `found` is the first tick from this strong beat to the next at which any of the notes sounds.
spec fn is_first_sound(found: Int?, notes: [Note], strong_beat: Int) -> Bool {
  tick = found else return every note in notes { not is_heard_from(note, strong_beat) }
  from = strong_beat * ticks_per_strong_beat
  (any note in notes {
    is_heard_from(note, strong_beat) and max(note.start, from) == tick
  })
    and every note in notes {
      if is_heard_from(note, strong_beat) { tick <= max(note.start, from) }
    }
}

// Some of the note is between this strong beat and the next.
spec fn is_heard_from(note: Note, strong_beat: Int) -> Bool {
  note.start < (strong_beat + 1) * ticks_per_strong_beat
    and strong_beat * ticks_per_strong_beat < note.end
}

// Gives each strong beat the worst verdict of the notes that sound on it, even if they were struck
// earlier, or else of those that stand in for it.
pub fn judge_strong_beats(part: Part, chart: Chart) -> List<Verdict> {
  claim result.size == part.bars * strong_beats_per_bar
  claim every beat in 0..result.size {
    (result[beat] == :clash) == has_clash(part.notes, beat, part.instrument, chart)
  }

  claim every beat in 0..result.size {
    is_heard = any note in part.notes { sounds_on(note, beat) or stands_in(note, part.notes, beat) }
    (result[beat] == :rest) == (part.instrument == :drums or not is_heard)
  }

  // However a line times its notes, it can't get through half a bar on wrong ones alone.
  claim every beat in 0..result.size {
    if is_all_wrong(part, beat, chart) { result[beat] == :clash }
  }

  ticks = judged_ticks(part)
  var verdicts = List.filled(ticks.size, Verdict.rest)
  for index, note in part.notes {
    invariant every beat in 0..ticks.size {
      is_worst(verdicts[beat], part.notes[..index], ticks[beat], part.instrument, chart)
    }

    for beat in note.start / ticks_per_strong_beat..note.end.ceil_div(ticks_per_strong_beat) {
      invariant every other in 0..ticks.size {
        done = part.notes[..if other < beat { index + 1 } else { index }]
        is_worst(verdicts[other], done, ticks[other], part.instrument, chart)
      }

      tick = max(note.start, beat * ticks_per_strong_beat)
      if ticks[beat] != tick { continue }
      verdict = judge_at(tick, note, part.instrument, chart)
      if Int(verdict) > Int(verdicts[beat]) { verdicts[beat] = verdict }
    }
  }

  verdicts
}

// The verdict is a clash, or a rest, just when the notes that sound at that tick make it one.
spec fn is_worst(
  verdict: Verdict,
  notes: [Note],
  judged_tick: Int?,
  instrument: Instrument,
  chart: Chart,
) -> Bool {
  tick = judged_tick else return verdict == :rest
  sounds = any note in notes { note.start <= tick < note.end }
  clashes = any note in notes {
    note.start <= tick < note.end and judge_at(tick, note, instrument, chart) == :clash
  }

  (verdict == :clash) == clashes and (verdict == :rest) == (instrument == :drums or not sounds)
}

// Judges one strong beat by itself, for when a few notes are to be tried on it.
pub fn clashes_on(strong_beat: Int, notes: [Note], instrument: Instrument, chart: Chart) -> Bool {
  claim if strong_beat >= 0 { result == has_clash(notes, strong_beat, instrument, chart) }

  from = strong_beat * ticks_per_strong_beat
  to = from + ticks_per_strong_beat
  var tick = to
  for index, note in notes {
    invariant is_first_sound(if tick < to { some(tick) } else { none }, notes[..index], strong_beat)
    invariant from <= tick <= to

    if from < note.end { tick = min(tick, max(note.start, from)) }
  }

  tick < to and notes.any(note => {
    note.start <= tick < note.end and judge_at(tick, note, instrument, chart) == :clash
  })
}

// How many of the strong beats clash, going by the rule alone.
pub spec fn clashes_of(part: Part, chart: Chart) -> Int {
  clashing_beats(part, chart).count(it => it)
}

pub spec fn clashing_beats(part: Part, chart: Chart) -> List<Bool> {
  range_list(0, part.bars * strong_beats_per_bar)
    .map(beat => beat >= 0 and has_clash(part.notes, beat, part.instrument, chart))
}

pub spec fn has_clash(
  notes: [Note],
  strong_beat: Int,
  instrument: Instrument,
  chart: Chart,
) -> Bool {
  any note in notes {
    on_the_beat = chord_at(strong_beat * ticks_per_strong_beat, chart)
    (sounds_on(note, strong_beat) and judge(note.pitch, on_the_beat, instrument) == :clash)
      or (stands_in(note, notes, strong_beat)
        and judge(note.pitch, chord_at(note.start, chart), instrument) == :clash)
  }
}

spec fn sounds_on(note: Note, strong_beat: Int) -> Bool {
  note.start <= strong_beat * ticks_per_strong_beat < note.end
}

// Nothing sounds on the beat, and nothing is struck sooner after it than this note.
spec fn stands_in(note: Note, notes: [Note], strong_beat: Int) -> Bool {
  tick = strong_beat * ticks_per_strong_beat
  tick < note.start < tick + ticks_per_strong_beat and every other in notes {
    not sounds_on(other, strong_beat) and not (tick < other.start < note.start)
  }
}

// Something is played between this strong beat and the next, and all of it clashes all the while.
spec fn is_all_wrong(part: Part, strong_beat: Int, chart: Chart) -> Bool {
  (from, to) = (strong_beat * ticks_per_strong_beat, (strong_beat + 1) * ticks_per_strong_beat)
  is_played = any note in part.notes { note.start < to and from < note.end }
  is_played and every note in part.notes {
    every tick in max(from, note.start)..min(to, note.end) {
      judge(note.pitch, chord_at(tick, chart), part.instrument) == :clash
    }
  }
}

pub spec fn chord_at(tick: Int, chart: Chart) -> read Chord {
  chart.beats[tick / ticks_per_beat % chart.beats.size]
}

const recut_penalty = 3

// The points that a version loses, out of 100.
pub data Penalties {
  clashes: Int,
  off_chord: Int,
  off_key: Int,
  roots: Int,
  stretch: Int,
  shift: Int,
  recut: Int = 0,
}

pub data Score {
  strong_beats: List<Verdict>,
  clashes: Int,
  percent_off_chord: Int,
  percent_off_key: Int,
  percent_roots_missed: Int,
  penalties: Penalties,
}

pub fn Score.points(self) -> Int {
  Penalties { clashes, off_chord, off_key, roots, stretch, shift, recut } = @penalties
  max(0, 100 - clashes - off_chord - off_key - roots - stretch - shift - recut)
}

pub fn score_part(part: Part, song: Song, stretch_in_tenths: Int, version: Version) -> Score {
  claim result.strong_beats == judge_strong_beats(part, song.chart)
  claim result.clashes == result.strong_beats.count(verdict => verdict == :clash)
  claim result.clashes == clashes_of(part, song.chart)

  strong_beats = judge_strong_beats(part, song.chart)
  prove strong_beats.map(verdict => verdict == :clash) == clashing_beats(part, song.chart)
  clashes = strong_beats.count(verdict => verdict == :clash)
  (percent_off_chord, percent_off_key) = straying(part, song)
  percent_roots_missed = roots_missed(part, song)
  penalties = Penalties {
    clashes: (100 * clashes).ceil_div(strong_beats.size),
    off_chord: off_chord_penalty(percent_off_chord, strong_beats),
    off_key: percent_off_key.ceil_div(2),
    roots: percent_roots_missed.ceil_div(5),
    stretch: stretch_in_tenths.abs().ceil_div(20),
    shift: version.shift.abs(),
    recut: if version.is_recut { recut_penalty } else { 0 },
  }

  Score {
    strong_beats,
    clashes,
    percent_off_chord,
    percent_off_key,
    percent_roots_missed,
    penalties,
  }
}

// Each percent costs a quarter of a point. A loop can't clash where it rests, so the more strong
// beats that are rests, the nearer that gets to three quarters.
fn off_chord_penalty(percent: Int, strong_beats: [Verdict]) -> Int {
  rests = strong_beats.count(verdict => verdict == :rest)
  (percent * (strong_beats.size + 2 * rests)).ceil_div(4 * strong_beats.size)
}

// Returns the percentage of the notes' time that's outside the chord, and the percentage that's
// outside the song's key as well. Both are rounded up, so that 0 means none.
fn straying(part: Part, song: Song) -> (Int, Int) {
  // A loop with a silent bar could be recut to nothing.
  if part.instrument == :drums or part.notes.is_empty() { return (0, 0) }

  var total = 0, off_chord = 0, off_key = 0
  for note in part.notes {
    for beat in note.start / ticks_per_beat..note.end.ceil_div(ticks_per_beat) {
      ticks = min(note.end, (beat + 1) * ticks_per_beat) - max(note.start, beat * ticks_per_beat)
      total += ticks
      if song.chart.chord_on(beat).has(note.pitch) { continue }
      off_chord += ticks
      if not song.scale.has(note.pitch) { off_key += ticks }
    }
  }

  ((100 * off_chord).ceil_div(total), (100 * off_key).ceil_div(total))
}

// A bass line can avoid every clash and still not follow the song, as by sitting on one note. This
// is the percentage of the chords under which it never plays the root, or a slash chord's bass
// note.
fn roots_missed(part: Part, song: Song) -> Int {
  if part.instrument != :bass { return 0 }

  var has_root = List.filled(part.bars * beats_per_bar, false)
  for note in part.notes {
    for beat in note.start / ticks_per_beat..note.end.ceil_div(ticks_per_beat) {
      if class_of(note.pitch) == song.chart.chord_on(beat).bass { has_root[beat] = true }
    }
  }

  var chords = 0, missed = 0
  for round in has_root.chunks(song.chart.beats.size) {
    chords += song.changes.size
    missed += song.changes.count(it => not round[it.beat..it.beat + it.beats].has(true))
  }

  (100 * missed).ceil_div(chords)
}
