// Pitches are MIDI note numbers, so middle C is 60 and a semitone is 1.

// A note without its octave, counted in semitones up from C.
pub type PitchClass = Int where 0 <= it < 12

const names: List<Text> = ["C", "C♯", "D", "E♭", "E", "F", "F♯", "G", "A♭", "A", "B♭", "B"]

pub fn class_of(pitch: Int) -> PitchClass { pitch.floor_mod(12) }

// This is the note's usual name. What's shown comes from a song's Naming.
pub fn name_of(pitch: Int) -> Text { names[class_of(pitch)] }

// Moves a pitch by whole octaves, into the octave that starts at `lowest`.
pub fn in_octave_from(lowest: Int, pitch: Int) -> Int {
  claim lowest <= result < lowest + 12 and class_of(result) == class_of(pitch)

  lowest + class_of(pitch - lowest)
}

expect name_of(60) == "C" and name_of(70) == "B♭" and name_of(-1) == "B"
