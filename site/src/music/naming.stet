// Names notes and keys. The page shows a song's Naming, and a key change writes `typed_name`.
import ./charts { Chart }
import ./pitches { PitchClass, Spelling, class_of, is_black }
import ./scales { Mode, Scale }

const sharp_names: List<Text> = ["C", "C♯", "D", "D♯", "E", "F", "F♯", "G", "G♯", "A", "A♯", "B"]
const flat_names: List<Text> = ["C", "D♭", "D", "E♭", "E", "F", "G♭", "G", "A♭", "A", "B♭", "B"]

fn shown_name(note: PitchClass, spelling: Spelling) -> Text {
  if spelling == :sharps { sharp_names[note] } else { flat_names[note] }
}

// The name with the # or the b of a keyboard.
pub fn typed_name(note: PitchClass, spelling: Spelling) -> Text {
  shown_name(note, spelling).replace("♯", "#").replace("♭", "b")
}

// With nothing else to go by, the black notes are C♯, E♭, F♯, A♭ and B♭.
fn usual_spelling(note: PitchClass) -> Spelling {
  if note is 1 | 6 { :sharps } else { :flats }
}

// Whether a key's own notes are sharps or flats, when it goes by its usual name.
table usual_signature(mode: Mode, tonic: PitchClass) -> Spelling {
  :major | 1 or 3 or 5 or 8 or 10      => :flats  // D♭, E♭, F, A♭ and B♭
  :minor | 0 or 2 or 3 or 5 or 7 or 10 => :flats  // C, D, E♭, F, G and B♭
  _      | _                           => :sharps
}

// How a key change spells the chords that it has moved into this key. That's a rule of its own in
// README.md, which differs on purpose from the usual signature, in two keys. So a key change can
// write D#m7 G#7, which the page then says is in D♭ major.
pub table spelling_of_moved_chords(mode: Mode, tonic: PitchClass) -> Spelling {
  :major | 0 => :flats   // C major has no black notes, but its chords may, as Bb does.
  :major | 1 => :sharps  // This is written as C♯ major.
  _      | _ => usual_signature(mode, tonic)
}

// `notes` has a name for each pitch class.
pub type Naming { likely_key: Scale, notes: List<Text> }

// A note is named as the chords first spell it, or else as the likely key does, if it has that
// note. A key whose tonic the chords spell as a flat has flats, and likewise for sharps.
pub fn Naming.new(chart: Chart, likely_key: Scale) -> Naming {
  spelled = first_spellings(chart)
  in_key = spelled.get(likely_key.tonic) else usual_signature(likely_key.mode, likely_key.tonic)
  notes = List.filled_by(12, note => {
    otherwise = if likely_key.has(note) { in_key } else { usual_spelling(note) }
    shown_name(note, spelled.get(note) else otherwise)
  })

  Naming { likely_key, notes }
}

pub fn Naming.of_note(self, pitch: Int) -> Text { @notes[class_of(pitch)] }

pub fn Naming.with_octave(self, pitch: Int) -> Text { "{@of_note(pitch)}{pitch.floor_div(12) - 1}" }

// The song has no say in other keys, or a song in D♭ major would have loops in D♭ minor.
pub fn Naming.of_key(self, key: Scale) -> Text {
  if key == @likely_key { "{@of_note(key.tonic)} {key.mode.name}" } else { usual_key_name(key) }
}

fn usual_key_name(key: Scale) -> Text {
  "{shown_name(key.tonic, usual_signature(key.mode, key.tonic))} {key.mode.name}"
}

// The black notes among the roots and the bass notes. A white one has no say, even if it's a Cb.
fn first_spellings(chart: Chart) -> Map<PitchClass, Spelling> {
  var spelled = Map<PitchClass, Spelling>()
  for chord in chart.beats {
    for (note, written) in [(chord.root, chord.root_spelling), (chord.bass, chord.bass_spelling)] {
      spelling = written else continue
      if is_black(note) and not spelled.has(note) { spelled[note] = spelling }
    }
  }

  spelled
}
