import ./samples { line_of, song_of }
import ../library/catalog
import ../music/chords { Chord }
import ../music/patterns { WrittenNote }

// The loop's bar for each piece, counting from 1.
pub fn pieces_of(part: Part, feel: Feel, chart: Chart) -> List<Int> {
  var pieces = List<Int>()
  for half, source in part.sources {
    if begins_piece(half, feel, chart) { pieces.push(source + 1) }
  }

  pieces
}

fn chosen(pattern: Pattern, chords: Str, feel: Feel = :normal, shift: Int = 0) -> List<Int> {
  chart = song_of(chords).chart
  pieces_of(recut(pattern, Version { feel, shift }, chart), feel, chart)
}

// These are C, F and G, with a bar for each.
const roots = line_of([36, 41, 43], steps: 16)

test "a bar may be used often or never, and is judged once it's shifted" {
  expect chosen(roots, "G C G G") == [3, 1, 3, 3]
  expect chosen(roots, "A D G", shift: 2) == [3, 1, 2]
}

test "a bar of the song is cut only on its third beat, for a new chord or a bar of the loop" {
  expect chosen(roots, "C G | F / / G | G F / / | F G F G") == [1, 3, 2, 2, 2, 2]
  expect chosen(roots, "G F", feel: :double) == [3, 3, 2, 2]
  expect chosen(roots, "G | F | C | C | F G | G", feel: :half) == [3, 2, 1, 1, 2, 3, 3]
}

test "a recut lasts as long as the loop would, over as many rounds of the chords" {
  expect chosen(roots, "G F") == [3, 2, 3, 2]
}

test "fewer clashes come before the root, and before time off the chord" {
  line = line_of([36, 36, 38, 36, 40, 38, 40, 38], steps: 4)
  expect chosen(line, "C C") == [2, 2]
}

test "for a bass alone, the root comes before time off the chord" {
  line = line_of([40, 40, 40, 40, 40, 38, 40, 36], steps: 4)
  expect chosen(line, "C C") == [2, 2]
  expect chosen(Pattern { ..line, instrument: :lead }, "C C") == [1, 1]
  expect chosen(line, "C/E C/E") == [1, 1]
}

test "a root counts once for each chord, and only while that chord is playing" {
  // The first bar has C three times and no A, the second has one of each, and the third has each
  // under the other's chord.
  line = line_of([36, 36, 36, 40, 36, 40, 40, 45, 40, 45, 40, 36], steps: 4)
  expect chosen(line, "C / / Am | % | %") == [2, 2, 2]
}

test "a tie goes to the bar that would have played there, or else to the earliest" {
  expect chosen(line_of([38, 36, 48, 38], steps: 16), "C C C C") == [2, 2, 3, 2]
  expect chosen(line_of([36, 48], steps: 16), "C C", feel: :double) == [1, 2, 1, 2]
  expect chosen(line_of([36, 48], steps: 16), "C C C C C", feel: :half) == [1, 1, 2, 2, 1]
}

// A slow model, which is written from README.md's rules and listens a tick at a time. A beat has 8
// ticks, and the loop's bar has `bar_ticks`.
data Model { pattern: Pattern, shift: Int, chart: Chart, bar_ticks: Int }

fn Model.chord_at(self, tick: Int) -> read Chord { @chart.beats[tick / 8 % @chart.beats.size] }

// The loop's notes that would sound at the song's tick if it came from this bar, by their indexes.
fn Model.sounding(self, tick: Int, bar: Int) -> List<Int> {
  step = bar * 16 + tick % @bar_ticks * 16 / @bar_ticks
  var found = List<Int>()
  for index, note in @pattern.notes {
    if note.step <= step < note.step + note.steps { found.push(index) }
  }

  found
}

// Returns the clashes, the missed roots and the ticks off the chord.
fn Model.faults(self, from: Int, to: Int, bar: Int) -> (Int, Int, Int) {
  is_bass = @pattern.instrument == :bass
  var clashes = 0, off_chord = 0, has_root = List<Bool>(), is_judged = false
  for tick in from..to {
    chord = @chord_at(tick)
    pitches = @sounding(tick, bar).map(index => (@pattern.notes[index].pitch + @shift) % 12)
    outside = pitches.filter(pitch => not chord.tones.has(pitch))
    off_chord += outside.size

    if tick == from or chord != @chord_at(tick - 1) { has_root.push(false) }
    if pitches.has(chord.bass) { has_root[has_root.size - 1] = true }

    if tick % 16 == 0 { is_judged = false }
    if is_judged or pitches.is_empty() { continue }
    is_judged = true
    rubs = outside.any(pitch => chord.tones.any(tone => (pitch - tone).abs() is 1 | 11))
    if rubs or (is_bass and not outside.is_empty()) { clashes += 1 }
  }

  (clashes, if is_bass { has_root.count(it => not it) } else { 0 }, off_chord)
}

// The loop's bar for each tick.
fn Model.bars(self) -> List<Int> {
  var length = @chart.beats.size * 8
  while length < @pattern.bars * @bar_ticks { length += @chart.beats.size * 8 }

  var bars = List<Int>()
  for to in 1..=length {
    is_new_chord = to % 32 == 16 and @chord_at(to) != @chord_at(to - 1)
    if not (to % 32 == 0 or to % @bar_ticks == 0 or is_new_chord) { continue }
    faults = List.filled_by(@pattern.bars, bar => @faults(bars.size, to, bar))
    fewest = faults.sorted()[0]
    as_written = bars.size / @bar_ticks % @pattern.bars
    bar = if faults[as_written] == fewest { some(as_written) } else { faults.find(fewest) }
    bars.grow_by(to - bars.size, bar else panic("some bar has the fewest"))
  }

  bars
}

pub fn model_recut(pattern: Pattern, version: Version, chart: Chart) -> Part {
  bar_ticks = match version.feel {
    :half => 64
    :normal => 32
    :double => 16
  }

  model = Model { pattern, shift: version.shift, chart, bar_ticks }
  bars = model.bars()

  // For each of the loop's notes, where it is in `notes` if it sounded on the tick before.
  var notes = List<Note>(), held = Map<Int, Int>()
  for tick, bar in bars {
    if tick % bar_ticks == 0 or bar != bars[tick - 1] { held = Map() }
    for index in model.sounding(tick, bar) {
      if held.get(index) is some(at) {
        notes[at].end += 1
        continue
      }

      held[index] = notes.size
      WrittenNote { pitch, velocity, .. } = pattern.notes[index]
      notes.push(Note { start: tick, end: tick + 1, pitch: pitch + version.shift, velocity })
    }
  }

  sources = List.filled_by(bars.size / 16, half => bars[16 * half])
  Part { loop_id: pattern.id, instrument: pattern.instrument, bars: bars.size / 32, notes, sources }
}

table SongBar | chords: Str {
  plain       | "C"
  minor       | "Am"
  halves      | "F G7"
  early       | "D Em / /"
  late        | "Ebmaj7 / / D/F#"
  there_again | "C G C G"
  three       | "Gsus4 G C"
}

type Section = List<SongBar> where 1 <= it.size <= 6
type Shift = Int where -6 <= it <= 6

fn chart_of(section: Section) -> Chart {
  song_of(section.map(bar => "{bar.chords} |").join(" ")).chart
}

test "the library's loops are recut as the slow model does it" (
  section: Section,
  feel: Feel,
  shift: Shift,
  share: u8,
) {
  (chart, version) = (chart_of(section), Version { feel, shift, is_recut: true })
  for pattern in catalog.generate() {
    if pattern.instrument == :drums or pattern.id % 19 != Int(share) % 19 { continue }
    expect recut(pattern.value, version, chart) == model_recut(pattern.value, version, chart)
  }
}

// Unlike the library's, these notes may overlap, be tied over bar lines or leave a bar silent.
type Strokes = List<(u8, u8, u8)> where 1 <= it.size <= 12

test "any loop is recut as the slow model does it" (
  section: Section,
  feel: Feel,
  strokes: Strokes,
  is_bass: Bool,
) {
  notes = strokes.map(((at, length, pitch)) => {
    step = Int(at) * 5 % 48
    WrittenNote { step, steps: 1 + Int(length) * 7 % (48 - step), pitch: 36 + Int(pitch) % 12 }
  })

  line = line_of([36], steps: 48, instrument: if is_bass { :bass } else { :keys })
  pattern = Pattern { ..line, notes: notes.sorted_by(note => note.step) }
  (chart, version) = (chart_of(section), Version { feel, shift: 1, is_recut: true })
  expect recut(pattern, version, chart) == model_recut(pattern, version, chart)
}
