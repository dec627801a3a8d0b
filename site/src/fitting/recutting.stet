// Makes a loop follow the song, by filling each piece of it from the loop's bar that suits it best.
import ./arranging { Part, arrange, in_ticks, length_in_bars, start_of }
import ./clashing { chord_at, clashes_of, clashes_on, clashing_beats, has_clash, judge }
import ./splicing {
  Excerpt, are_bars_of, follows, halves_per_loop_bar, is_cut_from, is_due, plays_bar, plays_its_bar,
  sounds, splice, split_into_bars, tick_in_bar,
}
import ./straying { roots_missed, ticks_off_chord }
import ./timing {
  Note, beats_per_half, halves_per_bar, ticks_per_bar, ticks_per_beat, ticks_per_half,
}
import ./versions { Feel, Version }
import ../music/charts { Chart, beats_per_bar }
import ../music/chords { Chord }
import ../music/patterns { Instrument, Pattern }

part proofs/recutting

// The song from the half `from` until just before `to`, with no cut between. It begins `place`
// halves into a bar of the loop, and has a chord for each beat.
data Piece { from: Int, to: Int, place: Int, chords: [Chord] }

data Judged { piece: Piece, best_bars: List<Int> }

pub fn recut(pattern: Pattern, version: Version, chart: Chart) -> Part {
  claim result.loop_id == pattern.id and result.instrument == pattern.instrument
  claim result.bars == length_in_bars(pattern, version.feel, chart)
    and result.sources.size == halves_per_bar * result.bars
  claim is_cut_from(result.notes, pattern, version, result.sources)
    and follows(result.notes, pattern, version, result.sources)
  claim is_choice(result.sources, pattern, version.feel, chart)
  claim are_cleanest(result.sources, pattern, version, chart)

  loop_bars = split_into_bars(pattern, version)
  var sources = List<Int>(), judged = List<Judged>()
  for half in 0..halves_per_bar * length_in_bars(pattern, version.feel, chart) {
    invariant sources.size == half and is_choice(sources, pattern, version.feel, chart)
    invariant are_cleanest(sources, pattern, version, chart)
    invariant every earlier in judged { earlier.is_right(pattern, version, chart) }

    if not begins_piece(half, version.feel, chart) {
      sources.push(sources[half - 1])
      continue
    }

    to = if begins_piece(half + 1, version.feel, chart) { half + 1 } else { half + halves_per_bar }
    piece = piece_between(half, to, version.feel, chart)

    // Songs repeat their chords, so most pieces needn't be judged again.
    index = judged.find_where(it => it.piece.is_like(piece)) else judged.size
    if index == judged.size {
      judged.push(Judged { piece, best_bars: best_bars(piece, loop_bars, pattern, version, chart) })
    }

    tied = judged[index].best_bars
    prove every source in tied { is_cleanest(source, half, pattern, version, chart) } by {
      like_pieces_agree(judged[index].piece, piece, pattern, version, chart)
    }

    as_written = half / halves_per_loop_bar(version.feel) % pattern.bars
    sources.push(if tied.has(as_written) { as_written } else { tied[0] })
  }

  splice(pattern, version, sources)
}

// No other choice of bars gives a recut fewer clashes.
pub proof fn no_choice_clashes_less(
  pattern: Pattern,
  version: Version,
  chart: Chart,
  sources: [Int],
) {
  require sources.size == halves_per_bar * length_in_bars(pattern, version.feel, chart)
  require is_choice(sources, pattern, version.feel, chart)

  claim if recut(pattern, version, chart) returns ours
      and splice(pattern, version, sources) returns other {
    clashes_of(ours, chart) <= clashes_of(other, chart)
  }

  if recut(pattern, version, chart) returns ours
      and splice(pattern, version, sources) returns other {
    clashes_least(ours, other, sources, pattern, version, chart)
  }
}

// Recutting never makes a loop clash more than it did as written, with the same feel and shift.
pub proof fn never_clashes_more(pattern: Pattern, feel: Feel, shift: Int, chart: Chart) {
  spec version = Version { feel, shift, is_recut: true }
  claim if recut(pattern, version, chart) returns ours
      and arrange(pattern, Version { feel, shift }, chart) returns written {
    ours.bars == written.bars and clashes_of(ours, chart) <= clashes_of(written, chart)
  }

  if recut(pattern, version, chart) returns ours
      and arrange(pattern, Version { feel, shift }, chart) returns written {
    written_is_a_choice(written, pattern, version, chart)
    clashes_least(
      ours,
      written,
      in_order(halves_per_bar * written.bars, pattern, feel),
      pattern,
      version,
      chart,
    )
  }
}

// A piece begins with each of the song's bars, and on a third beat that has a new bar of the loop
// or a new chord.
pub fn begins_piece(half: Int, feel: Feel, chart: Chart) -> Bool {
  claim if half >= 0 { result == is_cut_at(half, feel, chart) }

  beat = half * beats_per_half
  half % halves_per_bar == 0 or feel == :double or chart.chord_on(beat) != chart.chord_on(beat - 1)
}

// The three kinds of cut, which are written apart from the code that makes them.
spec fn is_cut_at(half: Int, feel: Feel, chart: Chart) -> Bool {
  tick = half * ticks_per_half
  tick % ticks_per_bar == 0
    or tick_in_bar(tick, feel) == 0
    or chord_at(tick, chart) != chord_at(tick - 1, chart)
}

// Each half has one of the loop's bars, and that changes only at a cut.
pub spec fn is_choice(sources: [Int], pattern: Pattern, feel: Feel, chart: Chart) -> Bool {
  every half, source in sources {
    0 <= source < pattern.bars and (is_cut_at(half, feel, chart) or source == sources[half - 1])
  }
}

fn piece_between(from: Int, to: Int, feel: Feel, chart: Chart) -> Piece {
  proved require from >= 0
    and to == if is_cut_at(from + 1, feel, chart) { from + 1 } else { from + halves_per_bar }

  claim result.from == from and result.is_whole(feel, chart)

  first = from * beats_per_half % chart.beats.size
  chords = chart.beats[first..first + (to - from) * beats_per_half]
  Piece { from, to, place: from % halves_per_loop_bar(feel), chords }
}

fn Piece.is_like(self, other: Piece) -> Bool { @place == other.place and @chords == other.chords }

// Returns the loop's bars that suit the piece best, from the earliest.
fn best_bars(
  piece: Piece,
  loop_bars: [List<Note>],
  pattern: Pattern,
  version: Version,
  chart: Chart,
) -> List<Int> {
  proved require are_bars_of(loop_bars, pattern, version) and piece.is_whole(version.feel, chart)

  claim every source in result {
    0 <= source < pattern.bars and is_cleanest(source, piece.from, pattern, version, chart)
  }

  var notes = List<List<Note>>(), clashes = List<Int>()
  for source in 0..pattern.bars {
    invariant clashes.size == source and notes.size == source
    invariant every done, count in clashes {
      count == clashes_in_piece(done, piece.from, pattern, version, chart)
    }

    played = Excerpt { from: piece.from, to: piece.to, source }.notes(loop_bars, version.feel)
    prove every half in piece.from..piece.to {
      has_clash(played, half, pattern.instrument, chart)
        == would_clash(source, half, pattern, version, chart)
    } by {
      plays_its_bar(played, loop_bars[source], pattern, version, source, half)
      clashes_as_its_bar(played, source, half, pattern, version, chart)
    }

    clashes.push(count_clashes(piece, played, pattern.instrument, chart))
    notes.push(played)
  }

  var tied = with_least(List.filled_by(pattern.bars, source => source), clashes)
  if tied.size > 1 and pattern.instrument == :bass {
    (from, to) = (piece.from * beats_per_half, piece.to * beats_per_half)
    tied = with_least(tied, tied.map(source => roots_missed(notes[source], from, to, chart)))
  }

  if tied.size > 1 {
    off_chord = tied.map(source => notes[source].sum(note => ticks_off_chord(note, chart)))
    tied = with_least(tied, off_chord)
  }

  tied
}

// Each of the bars has one of the counts.
fn with_least(bars: [Int], counts: [Int]) -> List<Int> {
  claim every bar in result {
    any index, count in counts {
      bars.get(index) == bar and counts.all(other => count <= other)
    }
  }

  least = counts.min()
  var kept = List<Int>()
  for index, count in counts {
    if least == count { kept.push(bars[index]) }
  }

  kept
}

fn count_clashes(piece: Piece, notes: [Note], instrument: Instrument, chart: Chart) -> Int {
  proved require 0 <= piece.from < piece.to <= piece.from + halves_per_bar

  claim result
    == one_if(has_clash(notes, piece.from, instrument, chart))
      + one_if(piece.to > piece.from + 1 and has_clash(notes, piece.from + 1, instrument, chart))

  var clashes = 0
  for half in piece.from..piece.to {
    invariant clashes
      == one_if(half > piece.from and has_clash(notes, piece.from, instrument, chart))
        + one_if(half > piece.from + 1 and has_clash(notes, piece.from + 1, instrument, chart))

    if clashes_on(half, notes, instrument, chart) { clashes += 1 }
  }

  clashes
}
