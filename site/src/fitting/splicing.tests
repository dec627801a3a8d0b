import ./samples { line_of }
import ../music/patterns { WrittenNote }

fn spliced(pattern: Pattern, feel: Feel, sources: [Int], shift: Int = 0) -> Text {
  notes = splice(pattern, Version { feel, shift }, sources).notes
  notes.map(note => "{note.pitch}@{note.start}-{note.end}").join(" ")
}

test "each half is filled from the same place in its bar, and every note is shifted" {
  line = line_of([36, 37, 38, 39])
  expect spliced(line, :normal, [1, 0, 0, 1], shift: 2) == "40@0-16 39@16-32 38@32-48 41@48-64"
  expect spliced(line, :half, [1, 1, 0, 0]) == "38@0-32 37@32-64"
  expect spliced(line, :double, [1, 1]) == "38@0-8 39@8-16 38@16-24 39@24-32"
}

test "a held note carries on within its bar, and is otherwise cut short or struck afresh" {
  whole_notes = line_of([36, 43], steps: 16)
  expect spliced(whole_notes, :normal, [1, 1, 1, 0]) == "43@0-32 43@32-48 36@48-64"
  expect spliced(whole_notes, :half, [1, 1, 1, 1, 0, 0, 1, 1]) == "43@0-64 36@64-96 43@96-128"
  expect spliced(whole_notes, :half, [1, 0, 0, 1]) == "43@0-16 36@16-48 43@48-64"
}

test "a note isn't carried on just because the next bar has the same pitch" {
  expect spliced(line_of([36, 36], steps: 16), :normal, [0, 1]) == "36@0-16 36@16-32"
}

test "a note that's tied over one of the loop's bar lines ends there" {
  tied = line_of([36, 43], steps: 24)
  expect spliced(tied, :normal, [0, 0, 1, 1]) == "36@0-32 36@32-48 43@48-64"
  expect spliced(tied, :normal, [1, 1, 1, 1]) == "36@0-16 43@16-32 36@32-48 43@48-64"
}

test "a note that's struck afresh keeps its accent, and a rest stays a rest" {
  notes: List<WrittenNote> = [WrittenNote { step: 22, steps: 4, pitch: 36, velocity: 70 }]
  pattern = Pattern { ..line_of([36, 36], steps: 16), notes }
  expect splice(pattern, Version { feel: :normal, shift: 0 }, [0, 1]).notes
    == [Note { start: 16, end: 20, pitch: 36, velocity: 70 }]
}
