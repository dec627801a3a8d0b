// Makes a loop follow the song, by filling each piece of it from the loop's bar that suits it best.
import ./arranging { Note, Part, length_in_bars, ticks_per_beat }
import ./scoring { clashes_on }
import ./splicing { Excerpt, bars_of, halves_per_bar, splice }
import ./versions { Feel, Version }
import ../music/charts { Chart, beats_per_bar }
import ../music/patterns { Instrument, Pattern }
import ../music/pitches { class_of }

const beats_per_half = beats_per_bar / 2

pub fn recut(pattern: Pattern, version: Version, chart: Chart) -> Part {
  loop_bars = bars_of(pattern, version)
  var sources = List<Int>()
  for half in 0..2 * length_in_bars(pattern, version.feel, chart) {
    if begins_piece(half, version.feel, chart) {
      to = if begins_piece(half + 1, version.feel, chart) { half + 1 } else { half + 2 }
      sources.push(best_source(half, to, loop_bars, pattern.instrument, version.feel, chart))
    } else {
      sources.push(sources[half - 1])
    }
  }

  splice(pattern, version, sources)
}

// A piece begins with each of the song's bars, and on a third beat that has a new bar of the loop
// or a new chord.
pub fn begins_piece(half: Int, feel: Feel, chart: Chart) -> Bool {
  beat = half * beats_per_half
  half % 2 == 0 or feel == :double or chart.chord_on(beat) != chart.chord_on(beat - 1)
}

// Chooses the loop's bar for the piece from the half `from` until just before `to`.
fn best_source(
  from: Int,
  to: Int,
  loop_bars: [List<Note>],
  instrument: Instrument,
  feel: Feel,
  chart: Chart,
) -> Int {
  as_written = from / halves_per_bar(feel) % loop_bars.size
  var best = 0, least: (Int, Int, Int, Bool)? = none
  for source in 0..loop_bars.size {
    piece = Excerpt { from, to, source }
    notes = piece.notes(loop_bars, feel)
    clashes = count_clashes(piece, notes, instrument, chart)

    // Most bars go no further, which saves the slower counts.
    if least is some(fewest) and fewest.0 < clashes { continue }

    faults = (
      clashes,
      if instrument == :bass { roots_missed(piece, notes, chart) } else { 0 },
      ticks_off_chord(notes, chart),
      source != as_written,
    )

    if least is some(fewest) and fewest <= faults { continue }
    best = source
    least = faults
  }

  best
}

fn count_clashes(piece: Excerpt, notes: [Note], instrument: Instrument, chart: Chart) -> Int {
  var clashes = 0
  for half in piece.from..piece.to {
    if clashes_on(half, notes, instrument, chart) { clashes += 1 }
  }

  clashes
}

// As in the fit, a chord counts once however long it's held, and a slash chord's root is its bass.
fn roots_missed(piece: Excerpt, notes: [Note], chart: Chart) -> Int {
  var missed = 0, has_root = false
  last = piece.to * beats_per_half - 1
  for beat in piece.from * beats_per_half..=last {
    chord = chart.chord_on(beat)
    if notes.any(note => ticks_in(beat, note) > 0 and class_of(note.pitch) == chord.bass) {
      has_root = true
    }

    if beat < last and chart.chord_on(beat + 1) == chord { continue }
    if not has_root { missed += 1 }
    has_root = false
  }

  missed
}

fn ticks_off_chord(notes: [Note], chart: Chart) -> Int {
  var ticks = 0
  for note in notes {
    for beat in note.start / ticks_per_beat..note.end.ceil_div(ticks_per_beat) {
      if not chart.chord_on(beat).has(note.pitch) { ticks += ticks_in(beat, note) }
    }
  }

  ticks
}

// This is 0 or less if the note doesn't sound during the beat.
fn ticks_in(beat: Int, note: Note) -> Int {
  min(note.end, (beat + 1) * ticks_per_beat) - max(note.start, beat * ticks_per_beat)
}
