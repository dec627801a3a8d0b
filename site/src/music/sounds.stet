// How some chords sound, which is what their picks are kept under.
import ./chords { Chord }
import ./pitches { PitchClass }

// Each beat's root, its bass note, and its notes from C up.
pub type Sound = List<(PitchClass, PitchClass, List<PitchClass>)>

const octave: List<PitchClass> = [0, 1, 2, 3, 4, 5, 6, 7, 8, 9, 10, 11]

pub fn sound_of(beats: [Chord]) -> Sound {
  beats.map(chord => (chord.root, chord.bass, notes_in(chord, octave)))
}

fn notes_in(chord: Chord, notes: [PitchClass]) -> List<PitchClass> {
  notes.filter(note => chord.tones.has(note))
}

// Two charts share their picks exactly when every beat has the same root, bass note and notes.
pub proof fn spelling_has_no_say(one: [Chord], other: [Chord]) {
  spec are_alike = one.size == other.size and every beat in 0..one.size {
    one[beat].root == other[beat].root
      and one[beat].bass == other[beat].bass
      and every tone: PitchClass { one[beat].tones.has(tone) == other[beat].tones.has(tone) }
  }

  claim (sound_of(one) == sound_of(other)) == are_alike

  prove every beat in 0..one.size {
    if are_alike { notes_in(one[beat], octave) == notes_in(other[beat], octave) }
  } by {
    if are_alike { same_notes(one[beat], other[beat], octave) }
  }
}

proof fn same_notes(one: Chord, other: Chord, notes: [PitchClass]) {
  require every tone: PitchClass { one.tones.has(tone) == other.tones.has(tone) }

  claim notes_in(one, notes) == notes_in(other, notes)

  if notes.size > 0 { same_notes(one, other, notes[..notes.size - 1]) }
}
