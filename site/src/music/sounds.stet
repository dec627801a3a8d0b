// How some chords sound, which is what their picks are kept under.
import ./chords { Chord }
import ./pitches { PitchClass }

pub fn sound_of(beats: [Chord]) -> Text { beats.map(chord => chord.name).join(" ") }

// Two charts share their picks exactly when every beat has the same root, bass note and notes.
pub proof fn spelling_has_no_say(one: [Chord], other: [Chord]) {
  spec are_alike = one.size == other.size and every beat in 0..one.size {
    one[beat].root == other[beat].root
      and one[beat].bass == other[beat].bass
      and every tone: PitchClass { one[beat].tones.has(tone) == other[beat].tones.has(tone) }
  }

  claim (sound_of(one) == sound_of(other)) == are_alike
}
