// Composes a pitched loop, by playing a style's figure over a chord progression.
import random { Rng }
import ./styles { Style }
import ../music/patterns { Instrument, WrittenNote, steps_per_bar }
import ../music/pitches { in_octave_from }
import ../music/scales { Mode, Scale }

// The chords that a loop was written over. Each root is a degree of the scale, counted from 0.
pub data Harmony { scale: Scale, roots: List<Int>, steps_per_chord: Int }

pub fn Harmony.bars(self) -> Int { @roots.size * @steps_per_chord / steps_per_bar }

fn Harmony.root_at(self, step: Int) -> Int { @roots[step / @steps_per_chord % @roots.size] }

// These are numbered as musicians number them, so that "1564" is I–V–vi–IV.
table progressions(mode: Mode) -> List<Text> {
  :major => ["1564", "1645", "1454", "1415", "1465", "1625", "2511", "4156", "1144", "1111"]
  :minor => ["1637", "1767", "1765", "1415", "1376", "1144", "1111"]
}

// Slow loops tend to change chord twice a bar, and fast ones every other bar. That's what makes
// them useful in half and double time.
table chord_lengths(tempo: Int) -> List<Int> {
  0..=84   => [8, 8, 16]
  85..=149 => [16]
  else     => [16, 32, 32]
}

pub fn choose_harmony(tempo: Int, edit rng: Rng) -> Harmony {
  scale = Scale { tonic: rng.below(12), mode: one_of(Mode.all, edit rng) }
  progression = one_of(progressions(scale.mode), edit rng)
  Harmony {
    scale,
    roots: progression.bytes.map(digit => degree_of(digit)),
    steps_per_chord: one_of(chord_lengths(tempo), edit rng),
  }
}

pub fn compose(style: Style, harmony: Harmony, edit rng: Rng) -> List<WrittenNote> {
  // One figure repeats, so that it sounds meant, and the last bar varies it.
  signs = settle(style.figure, edit rng).repeat(harmony.bars() - 1) + settle(style.figure, edit rng)

  var notes = List<WrittenNote>()
  for Stroke { step, steps, sign } in strokes(signs, harmony) {
    velocity = if step % 4 == 0 { 108 } else { 88 }
    for pitch in pitches_for(sign, step, harmony, lowest_pitch(style.instrument)) {
      notes.push(WrittenNote { step, steps, pitch, velocity })
    }
  }

  notes
}

// Chooses a note wherever a figure leaves one open.
fn settle(figure: Str, edit rng: Rng) -> Text {
  var settled = ""
  for sign in figure.chars {
    settled.push_char(match sign {
      '?' => Char(one_of("1358".bytes, edit rng))
      '~' => Char(one_of("234567".bytes, edit rng))
      else => sign
    })
  }

  settled
}

data Stroke { step: Int, steps: Int, sign: u8 }

// Joins each sign to the dashes after it. A note that's held into a new chord is struck again.
fn strokes(signs: Str, harmony: Harmony) -> List<Stroke> {
  var found = List<Stroke>()
  for step, sign in signs.bytes {
    if sign != '-' {
      found.push(Stroke { step, steps: 1, sign })
    } else if harmony.root_at(step) != harmony.root_at(step - 1) {
      found.push(Stroke { step, steps: 1, sign: found[found.size - 1].sign })
    } else {
      found[found.size - 1].steps += 1
    }
  }

  found
}

fn pitches_for(sign: u8, step: Int, harmony: Harmony, lowest: Int) -> List<Int> {
  (scale, root) = (harmony.scale, harmony.root_at(step))
  match sign {
    '.' => []
    'T' => close_chord(scale, [root, root + 2, root + 4], lowest)
    'S' => close_chord(scale, [root, root + 2, root + 4, root + 6], lowest)
    'P' => [above_root(scale, root, 0, lowest), above_root(scale, root, 4, lowest)]
    '>' => [above_root(scale, harmony.root_at(step + 4), -1, lowest)]
    else => [above_root(scale, root, degree_of(sign), lowest)]
  }
}

// Keeps a chord within one octave, so that it moves smoothly to the next.
fn close_chord(scale: Scale, degrees: [Int], lowest: Int) -> List<Int> {
  degrees.map(degree => in_octave_from(lowest, scale.pitch_at(degree)))
}

// The pitch that's some degrees above a root, when that root is in the instrument's lowest octave.
fn above_root(scale: Scale, root: Int, degrees: Int, lowest: Int) -> Int {
  root_pitch = scale.pitch_at(root)
  in_octave_from(lowest, root_pitch) + scale.pitch_at(root + degrees) - root_pitch
}

table lowest_pitch(instrument: Instrument) -> Int {
  :bass or :drums => 33
  :guitar         => 50
  :pad            => 55
  :keys           => 58
  :lead           => 62
}

fn degree_of(digit: u8) -> Int { Int(digit - '1') }

fn one_of<T: Copy>(choices: [T], edit rng: Rng) -> T { choices[rng.below(choices.size)] }
