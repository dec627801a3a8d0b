// Reads chord symbols as they're written on a chart, such as "F#m7b5" or "C/E".
import ./pitches { PitchClass, Spelling, class_of }

// `tones` has every note of the chord, including the bass note of a slash chord. A root or a bass
// note that was written as a plain letter has no spelling. A search compares chords often, so
// the numbers come before the name.
pub data Chord {
  root: PitchClass,
  bass: PitchClass,
  tones: List<PitchClass>,
  name: Text,
  root_spelling: Spelling?,
  bass_spelling: Spelling?,
}

pub fn Chord.has(self, pitch: Int) -> Bool { @tones.has(class_of(pitch)) }

pub fn parse_chord(symbol: Str) -> Chord? {
  // Saved picks are upgraded with this, and a panic would lose them.
  claim never panics

  plain = symbol.replace("♯", "#").replace("♭", "b").replace("6/9", "69")
  (upper, under_slash) = plain.cut('/')
  (root, root_spelling, suffix) = try split_note(upper)
  intervals = try parse_suffix(without_brackets(suffix))
  var chord = Chord {
    name: capitalized(upper),
    root,
    bass: root,
    tones: Set.of(intervals.map(interval => class_of(root + interval))).keys(),
    root_spelling,
    bass_spelling: root_spelling,
  }

  if under_slash is some(bass_name) {
    (bass, bass_spelling, rest) = try split_note(bass_name)
    if not rest.is_empty() { return none }
    chord.name += "/{capitalized(bass_name)}"
    chord.bass = bass
    chord.bass_spelling = bass_spelling
    if not chord.has(bass) { chord.tones.push(bass) }
  }

  chord
}

// Brackets change nothing, except that C(9) is Cadd9, without the seventh of C9.
fn without_brackets(suffix: Str) -> Text {
  is_added = suffix.cut_text("(9") is ("" | "m" | "min" | "-", some(_))
  spelled = if is_added { suffix.replace("(9", "add9") } else { suffix }
  spelled.replace("(", "").replace(")", "").replace(",", "")
}

// The text has to begin with a note's letter.
fn capitalized(text: Str) -> Text { "{text[..1].upper_ascii()}{text[1..]}" }

const signs = [("#", Spelling.sharps), ("♯", :sharps), ("b", :flats), ("♭", :flats)]

// Returns the note that the text begins with, how it's spelled, and what follows it.
pub fn split_note(text: Str) -> (PitchClass, Spelling?, Str)? {
  natural = try natural_note(try text.bytes.first())
  rest = text[1..]
  for (sign, spelling) in signs {
    suffix = rest.strip_prefix(sign) else continue
    return (class_of(natural + if spelling == :sharps { 1 } else { -1 }), spelling, suffix)
  }

  (natural, none, rest)
}

table natural_note(letter: u8) -> PitchClass? {
  'C' or 'c' => 0
  'D' or 'd' => 2
  'E' or 'e' => 4
  'F' or 'f' => 5
  'G' or 'g' => 7
  'A' or 'a' => 9
  'B' or 'b' => 11
  else       => none
}

// Semitones above the root. A ninth, an eleventh or a thirteenth is in the next octave, so that a
// b13 doesn't replace a sixth.
type Interval = Int where 0 <= it < 24

// An ending that changes one note of a chord.
table Alteration | ending: Str | adds: Interval | removes: List<Interval> {
  sus2           | "sus2"      | 2              | [3, 4]
  sus4           | "sus4"      | 5              | [3, 4]
  sus            | "sus"       | 5              | [3, 4]
  add2           | "add2"      | 2              | []
  add4           | "add4"      | 5              | []
  add9           | "add9"      | 14             | []
  add11          | "add11"     | 17             | []
  flat5          | "b5"        | 6              | [7]
  sharp5         | "#5"        | 8              | [7]
  flat9          | "b9"        | 13             | [14]
  sharp9         | "#9"        | 15             | [14]
  sharp11        | "#11"       | 18             | [17]
  flat13         | "b13"       | 20             | [21]
}

// A suffix is a quality such as "m7", and then any number of alterations.
fn parse_suffix(suffix: Str) -> List<Interval>? {
  var quality = suffix, alterations = List<Alteration>()
  while Alteration.all.first_where(it => quality.ends_with(it.ending)) is some(alteration) {
    alterations.insert(0, alteration)
    quality = quality[..quality.size - alteration.ending.size]
  }

  var intervals = try intervals_of(quality)
  for alteration in alterations {
    intervals.retain(it => not alteration.removes.has(it))
    intervals.push(alteration.adds)
  }

  intervals
}

table intervals_of(quality: Str) -> List<Interval>? {
  "" or "maj" or "M"                      => [0, 4, 7]
  "m" or "min" or "-"                     => [0, 3, 7]
  "5"                                     => [0, 7]
  "2"                                     => [0, 4, 7, 2]
  "dim" or "°" or "o"                     => [0, 3, 6]
  "aug" or "+"                            => [0, 4, 8]
  "6"                                     => [0, 4, 7, 9]
  "m6" or "min6" or "-6"                  => [0, 3, 7, 9]
  "69"                                    => [0, 4, 7, 9, 14]
  "m69"                                   => [0, 3, 7, 9, 14]
  "7"                                     => [0, 4, 7, 10]
  "maj7" or "Maj7" or "M7" or "Δ" or "Δ7" => [0, 4, 7, 11]
  "m7" or "min7" or "-7"                  => [0, 3, 7, 10]
  "mmaj7" or "mMaj7" or "mM7"             => [0, 3, 7, 11]
  "ø" or "ø7"                             => [0, 3, 6, 10]
  "dim7" or "°7" or "o7"                  => [0, 3, 6, 9]
  "aug7" or "+7"                          => [0, 4, 8, 10]
  "9"                                     => [0, 4, 7, 10, 14]
  "maj9" or "Maj9" or "M9"                => [0, 4, 7, 11, 14]
  "m9" or "min9" or "-9"                  => [0, 3, 7, 10, 14]
  "11"                                    => [0, 7, 10, 14, 17]
  "m11" or "min11" or "-11"               => [0, 3, 7, 10, 14, 17]
  "13"                                    => [0, 4, 7, 10, 14, 21]
  "maj13" or "Maj13" or "M13"             => [0, 4, 7, 11, 14, 21]
  "m13" or "min13" or "-13"               => [0, 3, 7, 10, 14, 21]
  else                                    => none
}
