// Names notes and keys as a song spells them.
import ./charts { Chart }
import ./chords { split_note }
import ./pitches { PitchClass, class_of }
import ./scales { Mode, Scale }

const sharps: List<Text> = ["C", "C♯", "D", "D♯", "E", "F", "F♯", "G", "G♯", "A", "A♯", "B"]
const flats: List<Text> = ["C", "D♭", "D", "E♭", "E", "F", "G♭", "G", "A♭", "A", "B♭", "B"]

// `notes` has a name for each pitch class.
pub type Naming { likely_key: Scale, notes: List<Text> }

// A note is named as the chords first spell it, or else as the likely key does, if it has that
// note.
pub fn Naming.new(chart: Chart, likely_key: Scale) -> Naming {
  spelled = first_spellings(chart)
  tonic = spelled.get(likely_key.tonic) else likely_key.tonic_name()
  in_key = if has_flats(tonic, likely_key.mode) { flats } else { sharps }
  notes = List.filled_by(12, note => {
    spelled.get(note) else if likely_key.has(note) { in_key[note] } else { pitches.name_of(note) }
  })

  Naming { likely_key, notes }
}

pub fn Naming.of_note(self, pitch: Int) -> Text { @notes[class_of(pitch)] }

pub fn Naming.with_octave(self, pitch: Int) -> Text { "{@of_note(pitch)}{pitch.floor_div(12) - 1}" }

// The song has no say in other keys, or a song in D♭ major would have loops in D♭ minor.
pub fn Naming.of_key(self, key: Scale) -> Text {
  if key == @likely_key { "{@of_note(key.tonic)} {key.mode.name}" } else { key.name() }
}

// The roots and the bass notes.
fn first_spellings(chart: Chart) -> Map<PitchClass, Text> {
  var spelled = Map<PitchClass, Text>()
  for chord in chart.beats {
    for written in chord.name.split('/') {
      (note, _) = split_note(written) else panic("each side of the slash begins with a note")
      names = if written[1..].starts_with("b") { flats } else { sharps }
      if not spelled.has(note) { spelled[note] = names[note] }
    }
  }

  spelled
}

fn has_flats(tonic: Str, mode: Mode) -> Bool {
  tonic.ends_with("♭") or tonic == "F" or (mode == :minor and tonic is "C" | "D" | "G")
}
