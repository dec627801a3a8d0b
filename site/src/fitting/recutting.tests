import ./samples { line_of, song_of }

// The loop's bar for each piece, counting from 1.
pub fn pieces_of(part: Part, feel: Feel, chart: Chart) -> List<Int> {
  var pieces = List<Int>()
  for half, source in part.sources {
    if begins_piece(half, feel, chart) { pieces.push(source + 1) }
  }

  pieces
}

fn chosen(pattern: Pattern, chords: Str, feel: Feel = :normal, shift: Int = 0) -> List<Int> {
  chart = song_of(chords).chart
  pieces_of(recut(pattern, Version { feel, shift }, chart), feel, chart)
}

// These are C, F and G, with a bar for each.
const roots = line_of([36, 41, 43], steps: 16)

test "a bar may be used often or never, and is judged once it's shifted" {
  expect chosen(roots, "G C G G") == [3, 1, 3, 3]
  expect chosen(roots, "A D G", shift: 2) == [3, 1, 2]
}

test "a bar of the song is cut only on its third beat, for a new chord or a bar of the loop" {
  expect chosen(roots, "C G | F / / G | G F / / | F G F G") == [1, 3, 2, 2, 2, 2]
  expect chosen(roots, "G F", feel: :double) == [3, 3, 2, 2]
  expect chosen(roots, "G | F | C | C | F G | G", feel: :half) == [3, 2, 1, 1, 2, 3, 3]
}

test "a recut lasts as long as the loop would, over as many rounds of the chords" {
  expect chosen(roots, "G F") == [3, 2, 3, 2]
}

test "fewer clashes come before the root, and before time off the chord" {
  line = line_of([36, 36, 38, 36, 40, 38, 40, 38], steps: 4)
  expect chosen(line, "C C") == [2, 2]
}

test "for a bass alone, the root comes before time off the chord" {
  line = line_of([40, 40, 40, 40, 40, 38, 40, 36], steps: 4)
  expect chosen(line, "C C") == [2, 2]
  expect chosen(Pattern { ..line, instrument: :lead }, "C C") == [1, 1]
  expect chosen(line, "C/E C/E") == [1, 1]
}

test "a root counts once for each chord, and only while that chord is playing" {
  // The first bar has C three times and no A, the second has one of each, and the third has each
  // under the other's chord.
  line = line_of([36, 36, 36, 40, 36, 40, 40, 45, 40, 45, 40, 36], steps: 4)
  expect chosen(line, "C / / Am | % | %") == [2, 2, 2]
}

test "a tie goes to the bar that would have played there, or else to the earliest" {
  expect chosen(line_of([38, 36, 48, 38], steps: 16), "C C C C") == [2, 2, 3, 2]
  expect chosen(line_of([36, 48], steps: 16), "C C", feel: :double) == [1, 2, 1, 2]
  expect chosen(line_of([36, 48], steps: 16), "C C C C C", feel: :half) == [1, 1, 2, 2, 1]
}
