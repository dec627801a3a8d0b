// Major and minor keys, and a guess at the key of some chords.
import ./charts { Chart, has_moved }
import ./chords { Chord }
import ./pitches { PitchClass, class_of }

part proofs/scales

pub table Mode | steps: List<Int> {
  major        | [0, 2, 4, 5, 7, 9, 11]
  minor        | [0, 2, 3, 5, 7, 8, 10]
}

pub data Scale { tonic: PitchClass, mode: Mode }

pub fn Scale.has(self, pitch: Int) -> Bool { @mode.steps.has(class_of(pitch - @tonic)) }

pub fn Scale.shifted(self, semitones: Int) -> Scale {
  Scale { tonic: class_of(@tonic + semitones), mode: @mode }
}

// Degree 0 is the tonic, and degree 7 is the tonic an octave higher.
pub fn Scale.pitch_at(self, degree: Int) -> Int {
  @tonic + 12 * degree.floor_div(7) + @mode.steps[degree.floor_mod(7)]
}

pub fn likely_scale(chart: Chart) -> Scale {
  claim every other: Scale { other.likelihood(chart) <= result.likelihood(chart) }

  candidates = Mode.all.flat_map(mode => List.filled_by(12, tonic => Scale { tonic, mode }))
  prove every other: Scale { candidates[12 * Int(other.mode) + other.tonic] == other }
  candidates.max_by(scale => scale.likelihood(chart)) else panic("there are 24 scales")
}

// The likeliest scale has the most of the chords' notes. A tie goes to the one whose home chord
// opens the chart, and then to the one whose home chord is heard the longest. The last three leave
// no tie, and are counted from the first root, so that the guess moves with the chords.
fn Scale.likelihood(self, chart: Chart) -> (Int, Bool, Int, Bool, Bool, Int) {
  first = chart.beats[0]
  (
    chart.beats.sum(chord => @notes_shared_with(chord)),
    @is_home(first),
    chart.beats.count(chord => @is_home(chord)),
    @tonic == first.root,
    @mode == :major,
    -class_of(@tonic - first.root),
  )
}

// Flat sevenths don't count, since a blues has one on every chord, whatever its key.
fn Scale.notes_shared_with(self, chord: Chord) -> Int {
  chord.tones.count(tone => @has(tone) and class_of(tone - chord.root) != 10)
}

fn Scale.is_home(self, chord: Chord) -> Bool { chord.root == @tonic and chord.has(@pitch_at(2)) }
