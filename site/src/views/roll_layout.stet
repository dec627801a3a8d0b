// Works out what the piano roll shows in each bar.
import ../fitting/arranging { Part }
import ../fitting/clashing { Verdict, judge_at, judged_ticks }
import ../fitting/fits { Fit }
import ../fitting/recutting { begins_piece }
import ../fitting/timing { Note, beats_per_half, halves_per_bar, ticks_per_bar }
import ../music/charts { Change, Chart, beats_per_bar }
import ../music/naming { Naming }
import ../music/patterns { Drum, Instrument, drum_at }
import ../music/pitches { class_of }

// The part of a note that's in one bar, in ticks from the start of that bar.
pub data Mark { start: Int, end: Int, pitch: Int, verdict: Verdict }

// `number` is 1 or 3, and `notes` names the notes that earned its verdict.
pub data StrongBeat { number: Int, verdict: Verdict, notes: Text }

// In a recut, `sources` has the loop's bar that each piece came from, counting from 1.
pub data Bar {
  key index: Int,
  changes: List<Change>,
  sources: List<Int>,
  marks: List<Mark>,
  strong_beats: List<StrongBeat>,
}

pub fn lay_out_bars(fit: Fit) -> List<Bar> {
  changes = fit.brief.song.chart.changes(fit.part.bars)
  ticks = judged_ticks(fit.part)
  List.filled_by(fit.part.bars, index => Bar {
    index,
    changes: changes.filter(change => change.beat / beats_per_bar == index),
    sources: sources_in(index, fit),
    marks: marks_in(index, fit, ticks),
    strong_beats: List.filled_by(
      halves_per_bar,
      in_bar => strong_beat(index * halves_per_bar + in_bar, fit, ticks),
    ),
  })
}

fn sources_in(bar: Int, fit: Fit) -> List<Int> {
  if not fit.version.is_recut { return [] }

  List
    .filled_by(halves_per_bar, in_bar => bar * halves_per_bar + in_bar)
    .filter(half => begins_piece(half, fit.version.feel, fit.brief.song.chart))
    .map(half => fit.part.sources[half] + 1)
}

fn marks_in(bar: Int, fit: Fit, ticks: [Int?]) -> List<Mark> {
  (from, to) = (bar * ticks_per_bar, (bar + 1) * ticks_per_bar)
  fit.part.notes.filter(note => note.start < to and note.end > from).map(note => {
    piece = Note { ..note, start: max(note.start, from), end: min(note.end, to) }
    verdict = shade(piece, fit.part.instrument, fit.brief.song.chart, ticks)
    Mark { start: piece.start - from, end: piece.end - from, pitch: note.pitch, verdict }
  })
}

// A note is shaded by the worst strong beat that it sounds on or stands in for. One that has none
// is either in its chord or passing, and a passing note is shaded as a rest is.
fn shade(note: Note, instrument: Instrument, chart: Chart, ticks: [Int?]) -> Verdict {
  if instrument == :drums { return :rest }

  is_in_chord = chart.chord_on(note.first_beat()).has(note.pitch)
  var worst = if is_in_chord { Verdict.in_chord } else { Verdict.rest }
  for half in note.first_half()..note.end_half() {
    verdict = verdict_at(ticks[half], note, instrument, chart) else continue
    if Int(verdict) > Int(worst) { worst = verdict }
  }

  worst
}

// This is none if the note isn't one of those that a strong beat is judged by.
fn verdict_at(judged_tick: Int?, note: Note, instrument: Instrument, chart: Chart) -> Verdict? {
  tick = try judged_tick
  if note.start <= tick < note.end { judge_at(tick, note, instrument, chart) } else { none }
}

fn strong_beat(half: Int, fit: Fit, ticks: [Int?]) -> StrongBeat {
  verdict = fit.score.strong_beats[half]
  causes = fit.part.notes.filter(
    note => verdict_at(ticks[half], note, fit.part.instrument, fit.brief.song.chart) == verdict
  )
  StrongBeat {
    number: 1 + half % halves_per_bar * beats_per_half,
    verdict,
    notes: causes.map(note => fit.brief.song.naming.of_note(note.pitch)).join(" "),
  }
}

// Returns how far the sound has got into a bar, or none if it's stopped or in another.
pub fn playhead_in(bar: Int, bar_count: Int, playing_tick: Int?) -> Int? {
  tick = try playing_tick
  if tick / ticks_per_bar % bar_count == bar { tick % ticks_per_bar } else { none }
}

pub data Lane { pitch: Int, label: Text }

// Returns the roll's rows, from the top. There's always an octave of them, so that one is a C.
pub fn lanes_of(part: Part, naming: Naming) -> List<Lane> {
  if part.instrument == :drums {
    return Drum.all.reversed().map(drum => Lane { pitch: drum.pitch, label: drum.label })
  }

  played = part.notes.map(note => note.pitch).sorted()
  (lowest, highest) = (played[0], played[played.size - 1])
  margin = max(1, (13 - (highest - lowest)) / 2)
  List.filled_by(highest - lowest + 1 + 2 * margin, row => {
    pitch = highest + margin - row
    Lane { pitch, label: if class_of(pitch) == 0 { naming.with_octave(pitch) } else { "" } }
  })
}
