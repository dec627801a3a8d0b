import ./charts { parse_chart }

// The charts of a row are spellings of each other, and no two rows sound the same.
const spellings: List<List<Text>> = [
  ["Bbm Gb", "A#m F#", "b♭min, g♭", "| Bb- / / / | Gbmaj F# |", "A#m/Bb GbM"],
  ["Bbm7 Gb", "A#-7 F#"],
  ["Bbm Gb Bbm Gb"],
  ["Bbm Gb |"],
  ["Cø", "Cm7b5", "B#m7(♭5)"],
  ["C2", "Cadd9", "C(9)"],
  ["C7sus4", "C7sus"],
  ["C7(b9, #5)", "C7#5b9", "Caug7b9"],
  ["C6"],
  ["Am7"],
  ["C6/A", "C/A"],
]

test "charts sound the same just when they're spellings of each other" {
  sounds = spellings.map(row => Set.of(row.map(text => sound_of(parse_chart(text).beats))).keys())
  expect sounds.map(row => row.size) == spellings.map(_ => 1)
  expect Set.of(sounds.map(row => row[0])).size == spellings.size
}
