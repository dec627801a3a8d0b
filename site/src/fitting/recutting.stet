// Makes a loop follow the song, by filling each piece of it from the loop's bar that suits it best.
import ./arranging { Note, Part, arrange, in_ticks, length_in_bars, start_of, ticks_per_beat }
import ./scoring {
  chord_at, clashes_of, clashes_on, clashing_beats, has_clash, judge, sounds_on, stands_in,
  ticks_per_strong_beat,
}
import ./splicing {
  Excerpt, are_bars_of, bars_of, follows, halves_per_bar, is_cut_from, is_due, plays_bar,
  plays_its_bar, sounds, splice, tick_in_bar,
}
import ./versions { Feel, Version }
import ../music/charts { Chart, beats_per_bar }
import ../music/patterns { Instrument, Pattern }
import ../music/pitches { class_of }

part proofs/recutting

const beats_per_half = beats_per_bar / 2

pub fn recut(pattern: Pattern, version: Version, chart: Chart) -> Part {
  claim result.loop_id == pattern.id and result.instrument == pattern.instrument
  claim result.bars == length_in_bars(pattern, version.feel, chart)
    and result.sources.size == 2 * result.bars
  claim is_cut_from(result.notes, pattern, version, result.sources)
    and follows(result.notes, pattern, version, result.sources)
  claim is_choice(result.sources, pattern, version.feel, chart)
  claim are_cleanest(result.sources, pattern, version, chart)

  loop_bars = bars_of(pattern, version)
  var sources = List<Int>()
  for half in 0..2 * length_in_bars(pattern, version.feel, chart) {
    invariant sources.size == half and is_choice(sources, pattern, version.feel, chart)
    invariant are_cleanest(sources, pattern, version, chart)

    if begins_piece(half, version.feel, chart) {
      to = if begins_piece(half + 1, version.feel, chart) { half + 1 } else { half + 2 }
      sources.push(best_source(half, to, loop_bars, pattern, version, chart))
    } else {
      sources.push(sources[half - 1])
    }
  }

  splice(pattern, version, sources)
}

// No other choice of bars gives a recut fewer clashes.
pub proof fn no_choice_clashes_less(
  pattern: Pattern,
  version: Version,
  chart: Chart,
  sources: [Int],
) {
  require sources.size == 2 * length_in_bars(pattern, version.feel, chart)
  require is_choice(sources, pattern, version.feel, chart)

  claim if recut(pattern, version, chart) returns ours
      and splice(pattern, version, sources) returns other {
    clashes_of(ours, chart) <= clashes_of(other, chart)
  }

  if recut(pattern, version, chart) returns ours
      and splice(pattern, version, sources) returns other {
    clashes_least(ours, other, sources, pattern, version, chart)
  }
}

// Recutting never makes a loop clash more than it did as written, with the same feel and shift.
pub proof fn never_clashes_more(pattern: Pattern, feel: Feel, shift: Int, chart: Chart) {
  spec version = Version { feel, shift, is_recut: true }
  claim if recut(pattern, version, chart) returns ours
      and arrange(pattern, Version { feel, shift }, chart) returns written {
    ours.bars == written.bars and clashes_of(ours, chart) <= clashes_of(written, chart)
  }

  if recut(pattern, version, chart) returns ours
      and arrange(pattern, Version { feel, shift }, chart) returns written {
    written_is_a_choice(written, pattern, version, chart)
    clashes_least(ours, written, in_order(2 * written.bars, pattern, feel), pattern, version, chart)
  }
}

// A piece begins with each of the song's bars, and on a third beat that has a new bar of the loop
// or a new chord.
pub fn begins_piece(half: Int, feel: Feel, chart: Chart) -> Bool {
  claim if half >= 0 { result == is_cut_at(half, feel, chart) }

  beat = half * beats_per_half
  half % 2 == 0 or feel == :double or chart.chord_on(beat) != chart.chord_on(beat - 1)
}

// The three kinds of cut, which are written apart from the code that makes them.
spec fn is_cut_at(half: Int, feel: Feel, chart: Chart) -> Bool {
  tick = half * ticks_per_strong_beat
  half % 2 == 0
    or tick_in_bar(tick, feel) == 0
    or chord_at(tick, chart) != chord_at(tick - 1, chart)
}

// Each half has one of the loop's bars, and that changes only at a cut.
pub spec fn is_choice(sources: [Int], pattern: Pattern, feel: Feel, chart: Chart) -> Bool {
  every half, source in sources {
    0 <= source < pattern.bars and (is_cut_at(half, feel, chart) or source == sources[half - 1])
  }
}

// Chooses the loop's bar for the piece from the half `from` until just before `to`.
fn best_source(
  from: Int,
  to: Int,
  loop_bars: [List<Note>],
  pattern: Pattern,
  version: Version,
  chart: Chart,
) -> Int {
  proved require are_bars_of(loop_bars, pattern, version)
  proved require from >= 0
    and to == if is_cut_at(from + 1, version.feel, chart) { from + 1 } else { from + 2 }

  claim 0 <= result < pattern.bars and is_cleanest(result, from, pattern, version, chart)

  (instrument, feel) = (pattern.instrument, version.feel)
  as_written = from / halves_per_bar(feel) % loop_bars.size
  var best = 0, least: (Int, Int, Int, Bool)? = none
  for source in 0..loop_bars.size {
    invariant 0 <= best < pattern.bars and (least is none) == (source == 0)
    invariant if least is some(fewest) {
      fewest.0 == clashes_in_piece(best, from, pattern, version, chart)
        and every other in 0..source {
          fewest.0 <= clashes_in_piece(other, from, pattern, version, chart)
        }
    }

    piece = Excerpt { from, to, source }
    notes = piece.notes(loop_bars, feel)
    clashes = count_clashes(piece, notes, instrument, chart)
    prove every half in from..to {
      has_clash(notes, half, instrument, chart)
        == would_clash(source, half, pattern, version, chart)
    } by {
      plays_its_bar(notes, loop_bars[source], pattern, version, source, half)
      clashes_as_its_bar(notes, source, half, pattern, version, chart)
    }

    // Most bars go no further, which saves the slower counts.
    if least is some(fewest) and fewest.0 < clashes { continue }

    faults = (
      clashes,
      if instrument == :bass { roots_missed(piece, notes, chart) } else { 0 },
      ticks_off_chord(notes, chart),
      source != as_written,
    )

    if least is some(fewest) and fewest <= faults { continue }
    best = source
    least = faults
  }

  best
}

fn count_clashes(piece: Excerpt, notes: [Note], instrument: Instrument, chart: Chart) -> Int {
  proved require 0 <= piece.from < piece.to <= piece.from + 2

  claim result
    == one_if(has_clash(notes, piece.from, instrument, chart))
      + one_if(piece.to > piece.from + 1 and has_clash(notes, piece.from + 1, instrument, chart))

  var clashes = 0
  for half in piece.from..piece.to {
    invariant clashes
      == one_if(half > piece.from and has_clash(notes, piece.from, instrument, chart))
        + one_if(half > piece.from + 1 and has_clash(notes, piece.from + 1, instrument, chart))

    if clashes_on(half, notes, instrument, chart) { clashes += 1 }
  }

  clashes
}

// As in the fit, a chord counts once however long it's held, and a slash chord's root is its bass.
fn roots_missed(piece: Excerpt, notes: [Note], chart: Chart) -> Int {
  var missed = 0, has_root = false
  last = piece.to * beats_per_half - 1
  for beat in piece.from * beats_per_half..=last {
    chord = chart.chord_on(beat)
    if notes.any(note => ticks_in(beat, note) > 0 and class_of(note.pitch) == chord.bass) {
      has_root = true
    }

    if beat < last and chart.chord_on(beat + 1) == chord { continue }
    if not has_root { missed += 1 }
    has_root = false
  }

  missed
}

fn ticks_off_chord(notes: [Note], chart: Chart) -> Int {
  var ticks = 0
  for note in notes {
    for beat in note.start / ticks_per_beat..note.end.ceil_div(ticks_per_beat) {
      if not chart.chord_on(beat).has(note.pitch) { ticks += ticks_in(beat, note) }
    }
  }

  ticks
}

// This is 0 or less if the note doesn't sound during the beat.
fn ticks_in(beat: Int, note: Note) -> Int {
  min(note.end, (beat + 1) * ticks_per_beat) - max(note.start, beat * ticks_per_beat)
}
