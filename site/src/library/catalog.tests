import ../fitting/fits { best_fit }
import ../fitting/samples { brief_for }

test "the library has 800 loops, each with its own name, and its place as its id" {
  library = generate()
  expect Set.of(library.map(pattern => pattern.name)).size == 800
  for index, pattern in library { expect pattern.id == index }
}

test "no loop has a note twice, which would be scored twice but heard once" {
  for pattern in generate() { expect Set.of(pattern.notes).size == pattern.notes.size }
}

test "no loop has a silent bar for a recut to hide in, or a note that's tied over a bar line" {
  for pattern in generate() {
    expect Set.of(pattern.notes.map(note => note.step / 16)).size == pattern.bars
    expect pattern.notes.all(note => note.step % 16 + note.steps <= 16)
  }
}

test "a pitched loop keeps to its key, and a drum loop to the kit" {
  for pattern in generate() {
    expect (pattern.scale is none) == (pattern.instrument == :drums)
    if pattern.scale is some(scale) {
      expect pattern.notes.all(note => scale.has(note.pitch) and 28 <= note.pitch <= 90)
    } else {
      expect pattern.notes.all(note => patterns.drum_at(note.pitch) is not none)
    }
  }
}

test "everyday songs have a choice of bass lines with no clash" {
  chords = each("Am F C G", "G D Em C", "Dm7 G7 Cmaj7 %", "E A B A", "Fm Eb Db Eb")
  brief = brief_for(chords, tempo: each(72, 96, 120, 150))
  fewest = if chords == "E A B A" and brief.song.tempo == 150 { 2 } else { 3 }
  basses = generate().filter(pattern => pattern.instrument == :bass)
  expect basses.count(pattern => best_fit(pattern, brief)?.score.clashes == 0) >= fewest
}
