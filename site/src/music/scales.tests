import ./naming { key_name }

fn key_of(text: Str) -> Text { key_name(likely_scale(charts.parse_chart(text))) }

test "the key is the one that a musician would name" {
  expect key_of("Am F C G") == "A minor"
  expect key_of("C G Am F") == "C major"
  expect key_of("Dm7 G7 Cmaj7 %") == "C major"
  expect key_of("Am G F E7") == "A minor"
  expect key_of("Cm7 F7 Bb") == "B♭ major"
  expect key_of("E7 % % % A7 % E7 % B7 A7 E7 B7") == "E major"
  expect key_of("F#m") == "F♯ minor"
}

test "a tie goes to the first chord's root, then to major, and then to the next tonic up" {
  expect key_of("E5 A5 B5") == "E major"
  expect key_of("A5 D5 E5") == "A major"
  expect key_of("E5 G5 A5 G5") == "E minor"
  expect key_of("Dm7 G7") == "C major"
  expect key_of("Dm7b5 G7") == "E♭ major"
}

test "the key moves with chords that are typed with other endings" {
  expect key_of("Dm7b5 G7sus4") == "E♭ major" and key_of("Eø A7sus") == "F major"
}

test "degrees run on into the next octave and the last" {
  scale = Scale { tonic: 9, mode: :minor }
  expect [-1, 0, 2, 7, 9].map(degree => scale.pitch_at(degree)) == [7, 9, 12, 21, 24]
  expect key_name(scale.shifted(4)) == "C♯ minor"
}
