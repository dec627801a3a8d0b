// Reads a line of chords, such as "Am F C G" or "Am | F G | C / / E7 | %".
import ./chords { Chord, parse_chord }

pub const beats_per_bar = 4

// A search takes longer with every bar, so a chart is one section of a song.
pub const max_bars = 32

// `beats` has the chord that sounds on each beat, in whole bars of 4/4.
pub data Chart { beats: List<Chord> }
  where 0 < beats.size <= max_bars * beats_per_bar and beats.size % beats_per_bar == 0

pub fn Chart.bars(self) -> Int {
  claim result * beats_per_bar == @beats.size

  @beats.size / beats_per_bar
}

// The chords go round again once they run out.
pub fn Chart.chord_on(self, beat: Int) -> read Chord { @beats[beat.floor_mod(@beats.size)] }

// A chord that's struck on `beat`, and held for `beats`.
pub data Change { beat: Int, beats: Int, chord: Chord }

// Returns the chords of the first `bars` bars. Each bar strikes its first chord afresh.
pub fn Chart.changes(self, bars: Int) -> List<Change> {
  claim covers(result, self, bars * beats_per_bar)

  var changes = List<Change>()
  for beat in 0..bars * beats_per_bar {
    invariant covers(changes, self, beat)
    invariant if changes.last() is some(last) { last.beat + last.beats == beat and last.beats > 0 }

    chord = @chord_on(beat)
    if beat % beats_per_bar > 0 and chord == @chord_on(beat - 1) {
      changes[changes.size - 1].beats += 1
    } else {
      changes.push(Change { beat, beats: 1, chord })
    }
  }

  changes
}

// Each of the first `beats` is under some change, and each change has the chart's chord throughout.
pub spec fn covers(changes: [Change], chart: Chart, beats: Int) -> Bool {
  has_no_gap = every beat in 0..beats {
    any change in changes { change.is_on(beat) }
  }

  has_no_gap and every change in changes {
    every beat: Int {
      if change.is_on(beat) { change.chord == chart.chord_on(beat) }
    }
  }
}

pub spec fn Change.is_on(self, beat: Int) -> Bool { @beat <= beat < @beat + @beats }

// Each beat has the chord that it had, with every note of it moved by this many semitones.
pub spec fn has_moved(before: Chart, after: Chart, semitones: Int) -> Bool {
  after.beats.size == before.beats.size and every beat in 0..before.beats.size {
    (was, now) = (before.beats[beat], after.beats[beat])
    (now.root - was.root - semitones) % 12 == 0
      and (now.bass - was.bass - semitones) % 12 == 0
      and now.tones.size == was.tones.size
      and every i in 0..was.tones.size { (now.tones[i] - was.tones[i] - semitones) % 12 == 0 }
  }
}

pub type ChartError =
  | empty
  | not_a_chord(Text)
  | stray_flat(Text)
  | lone_slash
  | crowded_bar(Int)
  | nothing_to_repeat
  | too_long

pub fn ChartError.advice(self) -> Text {
  match self {
    :empty => "Type some chords, such as Am F C G."
    :not_a_chord(word) => "Can’t read “{word}” as a chord."
    :stray_flat(word) => "Join “{word}” to its chord, or write a capital B if it’s a chord itself."
    :lone_slash =>
      "A lone / needs bar lines. Add them, as in C / / / | G, or use % to repeat a bar."
    :crowded_bar(number) => "Bar {number} has more than four chords."
    :nothing_to_repeat => "Begin with a chord, since % and / repeat what came before."
    :too_long => "That’s more than {max_bars} bars, so enter one section at a time."
  }
}

pub fn parse_chart(text: Str) -> Chart {
  var beats = List<Chord>()
  for index, words in split_bars(text) {
    if index == max_bars { fail ChartError.too_long }
    if words.size > beats_per_bar { fail ChartError.crowded_bar(index + 1) }
    add_bar(edit beats, words)
  }

  if beats.is_empty() { fail ChartError.empty }
  Chart { beats }
}

// A line as it was typed, and the chart that it reads as. Whoever has one needn't read it again.
pub type ChordLine { pub readonly text: Text, pub readonly chart: Chart }
  claim parse_chart(@text) returns read_as and read_as == @chart

// This fails if the text is refused as a chart.
pub fn ChordLine.new(text: Str) -> ChordLine { ChordLine { text, chart: parse_chart(text) } }

// Puts lines of bars on one line, with a bar line wherever a break doesn't have one beside it.
pub fn join_lines(text: Str) -> Text {
  var joined = ""
  for index, line in text.replace("\r", "\n").split('\n').list() {
    has_bar_line = joined.trim().ends_with("|") or line.trim().starts_with("|")
    if index > 0 {
      joined.add(if has_bar_line { " " } else { " | " })
    }

    joined.add(line)
  }

  joined
}

// Returns where each word of a chart begins and ends in its text.
pub fn word_spans(text: Str) -> List<(Int, Int)> {
  var spans = List<(Int, Int)>(), at = 0
  for word in split_bars(text).flat_map(words => words) {
    // A word has a comma in place of whatever was typed between its pieces.
    for index, piece in word.split(',').list() {
      start = at + (text[at..].find_bytes(piece) else panic("every piece came from the text"))
      at = start + piece.size
      if index == 0 { spans.push((start, at)) } else { spans[spans.size - 1].1 = at }
    }
  }

  spans
}

// Returns the words of each bar. Without bar lines, each word is a bar, and a slash could as well
// mean a beat or a bar line.
fn split_bars(text: Str) -> List<List<Text>> {
  if not text.has('|') {
    words = words_in(text)
    if words.has("/") { fail ChartError.lone_slash }
    return words.map(word => [word])
  }

  text.split('|').list().map(bar => words_in(bar)).filter(words => not words.is_empty())
}

// People also separate chords with commas and dashes, but the dash in "C-7" means minor.
fn words_in(text: Str) -> List<Text> {
  var spaced: Text = text
  for separator in [",", "–", "—", "\u{a0}"] { spaced = spaced.replace(separator, " ") }
  for letter in "ABCDEFG".chars { spaced = spaced.replace("-{letter}", " {letter}") }

  var words = List<Text>()
  for word in spaced.words() {
    if words.last() is some(last) and has_open_bracket(last) {
      words[words.size - 1] += ",{word}"
    } else if word != "-" {
      words.push(word)
    }
  }

  words
}

// What's in a chord's brackets is part of that chord, as the b13 of "G7(b9, b13)" is.
fn has_open_bracket(word: Str) -> Bool {
  word.bytes.count(it => it == '(') > word.bytes.count(it => it == ')')
}

fn add_bar(edit beats: List<Chord>, words: [Text]) {
  if words is ["%"] {
    if beats.is_empty() { fail ChartError.nothing_to_repeat }
    for _ in 0..beats_per_bar { beats.push(beats[beats.size - beats_per_bar]) }
    return
  }

  for index, length in chord_lengths(words.size) {
    chord = read_word(words[index], beats)
    for _ in 0..length { beats.push(chord) }
  }
}

fn read_word(word: Str, beats_before: [Chord]) -> Chord {
  if word == "/" {
    return beats_before.last() else fail ChartError.nothing_to_repeat
  }

  if is_stray_flat(word) { fail ChartError.stray_flat(word) }
  parse_chord(word) else fail ChartError.not_a_chord(word)
}

// These belong to the chord before, but would be read as a B, since a chord may be in lower case.
fn is_stray_flat(word: Str) -> Bool {
  word.starts_with("♭") or word.replace(")", "") is "b5" | "b9" | "b13"
}

// How a bar's four beats are shared among its chords.
table chord_lengths(chord_count: Int) -> List<Int> {
  1    => [4]
  2    => [2, 2]
  3    => [2, 1, 1]
  else => [1, 1, 1, 1]
}
