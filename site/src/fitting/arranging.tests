import ./samples { line_of, song_of }

fn laid_over(chords: Str, pattern: Pattern, feel: Feel, shift: Int = 0) -> Part {
  arrange(pattern, Version { feel, shift }, song_of(chords).chart)
}

fn Part.written_out(self) -> Text {
  @notes.map(note => "{note.pitch}@{note.start}-{note.end}").join(" ")
}

test "half time doubles every length, and double time halves it" {
  pattern = line_of([36, 43])
  expect laid_over("C C", pattern, :normal).written_out() == "36@0-16 43@16-32 36@32-48 43@48-64"
  expect laid_over("C C", pattern, :half, shift: -2).written_out() == "34@0-32 41@32-64"
  expect laid_over("C", pattern, :double, shift: 3).written_out()
    == "39@0-8 46@8-16 39@16-24 46@24-32"
}

test "a short loop is cut off where the chart ends" {
  expect laid_over("C C C", line_of([36], steps: 32), :normal).written_out() == "36@0-64 36@64-96"
}

test "a long loop is heard whole, over as many rounds of the chords as that takes" {
  part = laid_over("C F G", line_of([36, 37, 38, 39], steps: 16), :normal)
  expect part.bars == 6
  expect part.notes.map(note => note.pitch) == [36, 37, 38, 39, 36, 37]
}

test "busyness is counted as it's heard, and a chord is one hit" {
  quarters = line_of([36, 36, 36, 36], steps: 4)
  expect Feel.all.map(feel => laid_over("C C", quarters, feel).hits_per_bar()) == [2, 4, 8]
  triad = [60, 64, 67].map(pitch => patterns.WrittenNote { step: 0, steps: 16, pitch })
  expect laid_over("C C", Pattern { ..quarters, notes: triad }, :half).hits_per_bar() == 1
}
