// How notes stray from the chords, whether or not they clash. A fit's points and a recut's choice
// of bars both go by these.
import ./timing { Note }
import ../music/charts { Chart, beats_per_bar }
import ../music/pitches { class_of }

pub fn ticks_off_chord(note: Note, chart: Chart) -> Int {
  tone = class_of(note.pitch)
  var ticks = 0
  for beat in note.first_beat()..note.end_beat() {
    if not chart.chord_on(beat).tones.has(tone) { ticks += note.ticks_in(beat) }
  }

  ticks
}

// Counts the chords under which the notes never play the root, or a slash chord's bass note. A
// chord counts once in each bar that it's held for. The notes have to be within the beats
// `from..to`.
pub fn roots_missed(notes: [Note], from: Int, to: Int, chart: Chart) -> Int {
  var has_root = List.filled(to - from, false)
  for note in notes {
    tone = class_of(note.pitch)
    for beat in note.first_beat()..note.end_beat() {
      if tone == chart.chord_on(beat).bass { has_root[beat - from] = true }
    }
  }

  var missed = 0, is_found = false
  for beat in from..to {
    is_found = is_found or has_root[beat - from]
    next = beat + 1
    if next < to and next % beats_per_bar > 0 and chart.chord_on(next) == chart.chord_on(beat) {
      continue
    }

    if not is_found { missed += 1 }
    is_found = false
  }

  missed
}
