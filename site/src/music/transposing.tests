import ./charts { parse_chart }
import ./naming { note_name }

fn pressed(text: Str, times: Int) -> Text {
  var moved = ChordLine(text)
  for _ in 0..times.abs() {
    moved = transpose(moved, if times > 0 { 1 } else { -1 })
  }

  moved.text
}

test pressed {
  "Am F C G", 1   => "Bbm Gb Db Ab"
  "Am F C G", 2   => "Bm G D A"
  "Am F C G", -1  => "G#m E B F#"
  "Am F C G", -2  => "Gm Eb Bb F"
  "Am F C G", 12  => "Am F C G"
  "Am F C G", -12 => "Am F C G"
  "Am-F-C-G", 2   => "Bm-G-D-A"
}

test "roots and bass notes move, and nothing else does" {
  expect pressed("C6/9 | am7 D7(b9)/F♯ | G / / Bm7b5 | %", 2)
    == "D6/9 | Bm7 E7(b9)/G# | A / / C#m7b5 | %"
  expect pressed("E7 % % % A7 % E7 % B7 A7 E7 B7", -1) == "Eb7 % % % Ab7 % Eb7 % Bb7 Ab7 Eb7 Bb7"
  expect pressed(" c6/9/e,a-7 – G7(b9, ♭13)/b||d( dim ) f--Fadd9 ", 2)
    == " D6/9/F#,B-7 – A7(b9, ♭13)/C#||E( dim ) G--Gadd9 "
}

test "a white note loses its sharp or flat, and a small b becomes a capital" {
  expect pressed("Cb E#m/Fb Gb", 1) == "C Gbm/F G"
  expect pressed("bb9 bb5 b7", 1) == "B9 B5 C7"
  expect pressed("c5 c9", -1) == "B5 B9"
  expect pressed("B/♭", 1) == "C/C"
}

test "an ending that would join a white root gets brackets, and keeps them" {
  expect pressed("C#b5", 1) == "D(b5)"
  expect pressed("C#b5", 2) == "Eb(b5)"
  expect pressed("Bb#11/F", 1) == "B(#11)/F#"
  expect pressed("E♭♭9", -1) == "D(♭9)"
  expect pressed("F#♯5(b9, #11) C", 1).starts_with("G(♯5(b9, #11)) ")
}

test "the new key decides between sharps and flats, in all 24 keys" {
  // Each line has a black note in every key, and its first chord is the key's own.
  var major: Text = "C F G7 Am C/C#", minor: Text = "Cm Fm Gm Ab Ddim Cm/C#"
  var flat_keys = List<Text>()
  for _ in 0..12 {
    major = pressed(major, 1)
    minor = pressed(minor, 1)
    for line in [major, minor] {
      expect line.has('b') != line.has('#')
      if line.has('b') { flat_keys.push(line.cut(' ').0) }
    }
  }

  expect Set.of(flat_keys)
    == Set.of("C F Bb Eb Ab Dm Gm Cm Fm Bbm Ebm".words().list().map(it => "{it}"))
}

test "a line that's refused isn't moved" {
  expect pressed("Am F H G", each(-1, 1)) fails :not_a_chord("H")
  expect pressed("Cm7 b5", 1) fails :stray_flat("b5")
  expect pressed("", 1) fails :empty
}

// A slow model, which builds a line from its parts and so never has to find them in it.
data Written { letter: u8, sign: u8 }
data Symbol { root: Written, ending: u8, bass: Written?, gap: u8 }
type Symbols = List<Symbol> where 1 <= it.size <= 8

const letters = [("C", 0), ("D", 2), ("E", 4), ("F", 5), ("G", 7), ("A", 9), ("B", 11)]
const signs = [("", 0), ("#", 1), ("b", -1), ("♯", 1), ("♭", -1)]

const gaps = [
  " ",
  "  ",
  ",",
  ", ",
  " - ",
  "–",
  "—",
  "\u{a0}",
  "\t",
  "-",
  " | ",
  "|",
  " | % | ",
  "| / ",
]

const endings = [
  "", "m", "-", "-7", "5", "9", "dim", "aug", "add9", "6/9", "m6/9", "m7b5", "Δ7", "ø", "(9)",
  "(b5)", "7(b9, b13)", "7(♭9 ♯11)", "( add9 )", "b5", "#5", "♭9", "♯11", "b13sus4",
]

fn Written.typed(self) -> Text {
  letter = letters[Int(@letter) % 7].0
  "{if @letter / 7 % 2 == 0 { letter.upper_ascii() } else { letter.lower_ascii() }}{signs[Int(@sign) % 5].0}"
}

fn Written.moved(self, step: Int, is_flat: Bool) -> Text {
  pitch = letters[Int(@letter) % 7].1 + signs[Int(@sign) % 5].1 + step
  (sign, white) = if is_flat { ("b", pitch + 1) } else { ("#", pitch - 1) }
  if letters.first_where(it => (it.1 - pitch) % 12 == 0) is some((letter, _)) { return letter }
  (letter, _) = letters.first_where(it => (it.1 - white) % 12 == 0) else panic("it's beside one")
  "{letter}{sign}"
}

fn line_of(symbols: [Symbol], write: fn(Written) -> Text) -> Text {
  var line = ""
  for index, symbol in symbols {
    (root, ending) = (write(symbol.root), endings[Int(symbol.ending) % endings.size])

    // A sign straight after a bare letter would be the root's, and brackets that were typed stay.
    is_bare = root.size == 1 or symbol.root.typed().size == 1
    joins_root = is_bare and signs[1..].any(it => ending.starts_with(it.0))

    // A dash parts two chords only before a capital, so that's no gap for a small letter.
    gap = gaps[Int(symbol.gap) % gaps.size]
    is_small = symbol.root.letter / 7 % 2 == 1
    if index > 0 {
      line.add(if gap == "-" and is_small { " " } else { gap })
    }

    line.add(if joins_root { "{root}({ending})" } else { "{root}{ending}" })
    if symbol.bass is some(bass) { line.add("/{write(bass)}") }
  }

  line
}

test "a line is moved as the model writes it" (symbols: Symbols) {
  step: KeyStep = each(-1, 1)
  typed = line_of(symbols, it => it.typed())
  _ = parse_chart(typed) catch mistake {
    expect mistake is :crowded_bar(_) | :stray_flat(_)
    return
  }

  key = likely_scale(parse_chart(line_of(symbols, it => it.moved(step, false))))
  flat_keys = if key.mode == :major { "C F B♭ E♭ A♭" } else { "D G C F B♭ E♭" }
  is_flat = flat_keys.words().list().any(it => it == note_name(key.tonic))
  expect pressed(typed, step) == line_of(symbols, it => it.moved(step, is_flat))
}

test "the likely key keeps step with any line, through all twelve keys" (symbols: Symbols) {
  var line = line_of(symbols, it => it.typed())
  first = likely_scale(parse_chart(line) catch _ { return })
  for semitones in 1..12 {
    line = pressed(line, 1)
    expect likely_scale(parse_chart(line)) == first.shifted(semitones)
  }
}

// Picks used to be saved under these names.
test "any chord of a line is read back from its name" (symbols: Symbols) {
  chart = parse_chart(line_of(symbols, it => it.typed())) catch _ { return }
  names = chart.beats.map(chord => chord.name).join(" ")
  expect names.split(' ').list().filter_map(name => chords.parse_chord(name)) == chart.beats
}

const scraps = ["B", "e", "b", "#", "♭", "5", "9", "6/9", "/", "-", "(", ")", " ", ",", "|", "%"]

// `transpose` panics unless its line reads as the moved chords.
test "every chart of up to five scraps can be moved either way" {
  set_time_limit(120s)
  var lines: List<Text> = [each("B", "e", "b", "F#")], charts = 0
  for _ in 0..4 {
    lines = lines.flat_map(line => scraps.map(scrap => "{line}{scrap}"))
    for line in lines {
      _ = parse_chart(line) catch _ { continue }
      for step in [-1, 1] { _ = pressed(line, step) }
      charts += 1
    }
  }

  expect charts > 1000
}
