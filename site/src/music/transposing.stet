// Moves a line of chords to another key, and leaves the rest of it as it was typed.
import ./charts { Chart, ChordLine, has_moved, word_spans }
import ./chords { Chord, split_note }
import ./naming { spelling_of_moved_chords, typed_name }
import ./pitches { Spelling, class_of }
import ./scales { likely_scale }

// One semitone down or up.
pub type KeyStep = Int where it == -1 or it == 1

pub fn transpose(line: ChordLine, step: KeyStep) -> ChordLine {
  claim has_moved(line.chart, result.chart, step)

  // The key doesn't depend on the spelling, so either one can be used to find it.
  key = likely_scale(move_line(line, step, :sharps).chart)
  moved = move_line(line, step, spelling_of_moved_chords(key.mode, key.tonic))
  if not is_moved(line.chart, moved.chart, step) { panic("“{moved.text}” reads as other chords") }
  moved
}

// A step there and back leaves every chord's notes as they were, however they're then spelled.
pub proof fn chords_come_back(line: ChordLine, step: KeyStep) {
  claim if transpose(line, step) returns there {
    if transpose(there, -step) returns back { has_moved(line.chart, back.chart, 0) }
  }
}

// However the chords come to be moved, the likely key moves with them, and stays major or minor.
pub proof fn key_follows_chords(before: Chart, after: Chart, step: KeyStep) {
  require has_moved(before, after, step)

  claim likely_scale(after).mode == likely_scale(before).mode
  claim (likely_scale(after).tonic - likely_scale(before).tonic - step) % 12 == 0

  scales.likeliest_moves(before, after, step)
}

fn is_moved(before: Chart, after: Chart, step: KeyStep) -> Bool {
  claim if result { has_moved(before, after, step) }

  if after.beats.size != before.beats.size { return false }
  for beat, was in before.beats {
    if not is_chord_moved(was, after.beats[beat], step) { return false }
  }

  true
}

fn is_chord_moved(was: Chord, now: Chord, step: KeyStep) -> Bool {
  now.root == class_of(was.root + step)
    and now.bass == class_of(was.bass + step)
    and now.tones == was.tones.map(tone => class_of(tone + step))
}

fn move_line(line: ChordLine, step: KeyStep, spelling: Spelling) -> ChordLine {
  ChordLine(rewrite(line.text, step, spelling)) catch _ {
    panic("“{line.text}” can’t be read once it’s moved")
  }
}

fn rewrite(text: Str, step: KeyStep, spelling: Spelling) -> Text {
  var moved = "", at = 0
  for (start, end) in word_spans(text) {
    moved.add(text[at..start])
    moved.add(move_word(text[start..end], step, spelling))
    at = end
  }

  moved + text[at..]
}

fn move_word(word: Str, step: KeyStep, spelling: Spelling) -> Text {
  (upper, lower) = word.cut_last('/')

  // The slash of C6/9 has no note under it, and a ♭ there is read as a small b.
  bass = (lower else "").replace("♭", "b")
  if split_note(bass) is none { return move_note(word, step, spelling) }
  "{move_note(upper, step, spelling)}/{move_note(bass, step, spelling)}"
}

// Moves the note that the text begins with. A % or a lone slash has none.
fn move_note(text: Str, step: KeyStep, spelling: Spelling) -> Text {
  (note, _, ending) = split_note(text) else return text
  name = typed_name(class_of(note + step), spelling)

  // Without brackets, C#b5 would go up to Db5, which is a chord on D flat.
  plain = "{name}{ending}"
  if split_note(plain) is some((_, _, rest)) and rest == ending {
    plain
  } else {
    "{name}({ending})"
  }
}
