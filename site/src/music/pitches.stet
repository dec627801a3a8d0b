// Pitches are MIDI note numbers, so middle C is 60 and a semitone is 1.

// A note without its octave, counted in semitones up from C.
pub type PitchClass = Int where 0 <= it < 12

// Whether a black note is written as the sharp of the note below, or the flat of the one above.
pub type Spelling = sharps | flats

pub fn class_of(pitch: Int) -> PitchClass { pitch.floor_mod(12) }

pub fn is_black(note: PitchClass) -> Bool { note is 1 | 3 | 6 | 8 | 10 }

// Moves a pitch by whole octaves, into the octave that starts at `lowest`.
pub fn in_octave_from(lowest: Int, pitch: Int) -> Int {
  claim lowest <= result < lowest + 12 and class_of(result) == class_of(pitch)

  lowest + class_of(pitch - lowest)
}
