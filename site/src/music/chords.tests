import ./naming { note_name }

fn spelled(symbol: Str) -> Text? {
  parse_chord(symbol).map(chord => chord.tones.map(tone => note_name(tone)).join(" "))
}

test "a symbol gives the notes that a player would read from it" {
  expect spelled("C") == "C E G"
  expect spelled("Am") == "A C E"
  expect spelled("Bb7") == "B♭ D F A♭"
  expect spelled("FM7") == "F A C E"
  expect spelled("Fm7") == "F A♭ C E♭"
  expect spelled("D-7") == "D F A C"
  expect spelled("Bdim7") == "B D F A♭"
  expect spelled("C6/9") == "C E G A D"
  expect spelled("Ab5") == "A♭ E♭"
  expect spelled("Cb") == "B E♭ F♯"
}

test "alterations replace the notes that they alter" {
  expect spelled("F♯m7♭5") == "F♯ A E C"
  expect spelled("G7sus4") == "G D F C"
  expect spelled("Dsus2") == "D A E"
  expect spelled("Cadd9") == "C E G D"
  expect spelled("C7(#5)(b9)") == "C E B♭ A♭ C♯"
}

test "an alteration doesn't take away another degree that falls on the same note" {
  expect spelled("Cdim7(b13)") == "C E♭ F♯ A A♭"
  expect spelled("C7#9sus4") == "C G B♭ E♭ F"
  expect spelled("C7sus4(#11)") == "C G B♭ F F♯"
}

test "a nine in brackets is added, and brings no seventh" {
  expect spelled("C(9)") == "C E G D"
  expect spelled("Cm(9)") == "C E♭ G D"
  expect spelled("C6(9)") == "C E G A D"
  expect spelled(each("C(maj9)", "Cmaj(9)")) == "C E G B D"
}

test "every quality and alteration has its notes, however it's written" {
  for (symbols, notes) in [
    ("C Cmaj CM", "C E G"),
    ("Cm Cmin C-", "C E♭ G"),
    ("C5", "C G"),
    ("C2 Cadd2 Cadd9", "C E G D"),
    ("Cadd4 Cadd11", "C E G F"),
    ("Csus Csus4", "C G F"),
    ("Cdim C° Co", "C E♭ F♯"),
    ("Caug C+", "C E A♭"),
    ("C6", "C E G A"),
    ("Cm6 Cmin6 C-6", "C E♭ G A"),
    ("Cm69 Cm6/9", "C E♭ G A D"),
    ("Cmaj7 CMaj7 CM7 CΔ CΔ7", "C E G B"),
    ("Cm7 Cmin7 C-7", "C E♭ G B♭"),
    ("Cm(maj7) CmMaj7 CmM7", "C E♭ G B"),
    ("Cø Cø7", "C E♭ F♯ B♭"),
    ("Cdim7 C°7 Co7", "C E♭ F♯ A"),
    ("Caug7 C+7", "C E A♭ B♭"),
    ("C9", "C E G B♭ D"),
    ("Cmaj9 CMaj9 CM9", "C E G B D"),
    ("Cm9 Cmin9 C-9", "C E♭ G B♭ D"),
    ("C11", "C G B♭ D F"),
    ("Cm11 Cmin11 C-11", "C E♭ G B♭ D F"),
    ("C13", "C E G B♭ D A"),
    ("Cmaj13 CMaj13 CM13", "C E G B D A"),
    ("Cm13 Cmin13 C-13", "C E♭ G B♭ D A"),
    ("C13b9", "C E G B♭ A C♯"),
    ("C13#9", "C E G B♭ A E♭"),
    ("Cmaj7#11", "C E G B F♯"),
    ("C7b13", "C E G B♭ A♭"),
  ] {
    for symbol in symbols.words() { expect spelled(symbol) == notes }
  }
}

test "a slash chord has its bass note once" {
  expect parse_chord("c/bb") == Chord {
    name: "C/Bb",
    root: 0,
    bass: 10,
    tones: [0, 4, 7, 10],
    root_spelling: none,
    bass_spelling: :flats,
  }

  expect spelled("C/E") == "C E G"
}

test "anything else is refused" {
  expect parse_chord(each("", "H", "Cx", "C/", "C/Em", "/E", "7", "é", "Cé", "C/é")) is none
}

test "a chord always has its root and its bass" (suffix: Text) {
  chord = parse_chord("E{suffix}") else return
  expect chord.has(chord.root) and chord.has(chord.bass)
}

// A slow model, which spells a chord in degrees of the major scale, as a player would.
fn note_of(degree: Str) -> PitchClass {
  number = degree.replace("b", "").replace("#", "").to_int() else panic("it has a number")
  flats = degree.bytes.count(it => it == 'b') - degree.bytes.count(it => it == '#')
  class_of([0, 2, 4, 5, 7, 9, 11][(number - 1) % 7] - flats)
}

const qualities = [
  ("m", "1 b3 5"),
  ("6", "1 3 5 6"),
  ("69", "1 3 5 6 9"),
  ("7", "1 3 5 b7"),
  ("m7", "1 b3 5 b7"),
  ("dim7", "1 b3 b5 bb7"),
  ("aug7", "1 3 #5 b7"),
  ("maj9", "1 3 5 7 9"),
  ("m11", "1 b3 5 b7 9 11"),
  ("13", "1 3 5 b7 9 13"),
]

// Each has its symbol, the degree that it adds, and those that it replaces.
const endings = [
  ("", "1", ""),
  ("sus2", "2", "3 b3"),
  ("sus4", "4", "3 b3"),
  ("add4", "4", ""),
  ("b5", "b5", "5"),
  ("#5", "#5", "5"),
  ("b9", "b9", "9"),
  ("#9", "#9", "9"),
  ("#11", "#11", "11"),
  ("b13", "b13", "13"),
]

test "a chord has each of its degrees once, less only those that its endings replace" {
  for (quality, spelling) in qualities {
    for first in endings {
      for second in endings {
        replaced = "{first.2} {second.2}".words().list()
        degrees =
          "{spelling} {first.1} {second.1}".words().list().filter(it => not replaced.has(it))
        symbol = "C{quality}{first.0}{second.0}"
        expect (symbol, parse_chord(symbol).map(chord => chord.tones.sorted()))
          == (symbol, some(Set.of(degrees.map(it => note_of(it))).keys().sorted()))
      }
    }
  }
}

test "a nine in brackets means add9, whatever the triad's spelling and whatever follows it" {
  (root, quality) = (each("C", "f#", "B♭"), each("", "m", "min", "-"))
  for (ending, _, _) in endings {
    for bass in ["", "/E"] {
      added = parse_chord("{root}{quality}add9{ending}{bass}") else panic("it's a chord")
      for nine in ["(9){ending}", "(9,{ending})", "(9)({ending})"] {
        symbol = "{root}{quality}{nine}{bass}"
        expect (symbol, parse_chord(symbol)?.tones) == (symbol, some(added.tones))
      }
    }
  }
}
