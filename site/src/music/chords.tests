fn spelled(symbol: Str) -> Text? {
  parse_chord(symbol).map(chord => chord.tones.map(tone => pitches.name_of(tone)).join(" "))
}

test "a symbol gives the notes that a player would read from it" {
  expect spelled("C") == "C E G"
  expect spelled("Am") == "A C E"
  expect spelled("Bb7") == "B♭ D F A♭"
  expect spelled("FM7") == "F A C E"
  expect spelled("Fm7") == "F A♭ C E♭"
  expect spelled("D-7") == "D F A C"
  expect spelled("Bdim7") == "B D F A♭"
  expect spelled("C6/9") == "C E G A D"
  expect spelled("Ab5") == "A♭ E♭"
  expect spelled("Cb") == "B E♭ F♯"
}

test "alterations replace the notes that they alter" {
  expect spelled("F♯m7♭5") == "F♯ A E C"
  expect spelled("G7sus4") == "G D F C"
  expect spelled("Dsus2") == "D A E"
  expect spelled("Cadd9") == "C E G D"
  expect spelled("C7(#5)(b9)") == "C E B♭ A♭ C♯"
}

test "a slash chord has its bass note once" {
  expect parse_chord("c/bb") == Chord { name: "C/Bb", root: 0, bass: 10, tones: [0, 4, 7, 10] }
  expect spelled("C/E") == "C E G"
}

test "anything else is refused" {
  expect parse_chord(each("", "H", "Cx", "C/", "C/Em", "/E", "7", "é", "Cé", "C/é")) is none
}

test "a chord always has its root and its bass" (suffix: Text) {
  chord = parse_chord("E{suffix}") else return
  expect chord.has(chord.root) and chord.has(chord.bass)
}
