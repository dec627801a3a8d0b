// How some chords sound, which is what their picks are kept under.
import ./chords { Chord }
import ./pitches { PitchClass }

pub type Sound = List<BeatSound>

// The notes go from C up, so it doesn't matter in what order the chord's symbol gave them.
pub data BeatSound { root: PitchClass, bass: PitchClass, notes: List<PitchClass> }

// It's saved as a list of those three.
pub BeatSound is StandIn {
  As = (PitchClass, PitchClass, List<PitchClass>)
  fn stand_in(self) -> Self.As { (@root, @bass, @notes) }
  fn from_stand_in(take value: Self.As) -> BeatSound? {
    BeatSound { root: value.0, bass: value.1, notes: value.2 }
  }
}

const octave: List<PitchClass> = [0, 1, 2, 3, 4, 5, 6, 7, 8, 9, 10, 11]

pub fn sound_of(beats: [Chord]) -> Sound {
  beats.map(chord => BeatSound {
    root: chord.root,
    bass: chord.bass,
    notes: notes_in(chord, octave),
  })
}

fn notes_in(chord: Chord, notes: [PitchClass]) -> List<PitchClass> {
  notes.filter(note => chord.tones.has(note))
}

// Two charts share their picks exactly when every beat has the same root, bass note and notes.
pub proof fn spelling_has_no_say(one: [Chord], other: [Chord]) {
  spec are_alike = one.size == other.size and every beat in 0..one.size {
    one[beat].root == other[beat].root
      and one[beat].bass == other[beat].bass
      and every tone: PitchClass { one[beat].tones.has(tone) == other[beat].tones.has(tone) }
  }

  claim (sound_of(one) == sound_of(other)) == are_alike

  prove every beat in 0..one.size {
    if are_alike { notes_in(one[beat], octave) == notes_in(other[beat], octave) }
  } by {
    if are_alike { same_notes(one[beat], other[beat], octave) }
  }
}

proof fn same_notes(one: Chord, other: Chord, notes: [PitchClass]) {
  require every tone: PitchClass { one.tones.has(tone) == other.tones.has(tone) }

  claim notes_in(one, notes) == notes_in(other, notes)

  if notes.size > 0 { same_notes(one, other, notes[..notes.size - 1]) }
}
