// Major and minor keys, and a guess at the key of some chords.
import ./charts { Chart }
import ./chords { Chord }
import ./pitches { PitchClass, class_of }

pub table Mode | steps: List<Int> {
  major        | [0, 2, 4, 5, 7, 9, 11]
  minor        | [0, 2, 3, 5, 7, 8, 10]
}

pub data Scale { tonic: PitchClass, mode: Mode }

pub fn Scale.name(self) -> Text { "{pitches.name_of(@tonic)} {@mode.name}" }

pub fn Scale.has(self, pitch: Int) -> Bool { @mode.steps.has(class_of(pitch - @tonic)) }

pub fn Scale.shifted(self, semitones: Int) -> Scale {
  Scale { tonic: class_of(@tonic + semitones), mode: @mode }
}

// Degree 0 is the tonic, and degree 7 is the tonic an octave higher.
pub fn Scale.pitch_at(self, degree: Int) -> Int {
  @tonic + 12 * degree.floor_div(7) + @mode.steps[degree.floor_mod(7)]
}

// Chooses the scale that has the most of the chords' notes. A tie goes to the one whose home chord
// opens the chart, and then to the one whose home chord is heard the longest.
pub fn likely_scale(chart: Chart) -> Scale {
  candidates = Mode.all.flat_map(mode => List.filled_by(12, tonic => Scale { tonic, mode }))
  candidates.max_by(
    scale => (
      chart.beats.sum(chord => scale.notes_shared_with(chord)),
      scale.is_home(chart.beats[0]),
      chart.beats.count(chord => scale.is_home(chord)),
    )
  ) else panic("there are 24 scales")
}

// Flat sevenths don't count, since a blues has one on every chord, whatever its key.
fn Scale.notes_shared_with(self, chord: Chord) -> Int {
  chord.tones.count(tone => @has(tone) and class_of(tone - chord.root) != 10)
}

fn Scale.is_home(self, chord: Chord) -> Bool { chord.root == @tonic and chord.has(@pitch_at(2)) }
