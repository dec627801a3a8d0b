import ./samples { brief_for, line_of }
import ../library/catalog

fn best_version(pattern: Pattern, brief: Brief) -> Version? {
  best_fit(Frozen.of(pattern), brief)?.version
}

fn named(name: Str) -> Frozen<Pattern> {
  catalog.generate().first_where(it => it.name == name) else panic("it's in the library")
}

// The roots of Gm, E♭, B♭ and F, with a bar for each.
const roots = line_of([43, 39, 46, 41], steps: 16)

test "a loop is shifted into the song's key, if the limit lets it get there" {
  expect best_version(roots, brief_for("Am F C G", shift: 2)) == Version { feel: :normal, shift: 2 }
  expect best_version(roots, brief_for("Em C G D", shift: 3))
    == Version { feel: :normal, shift: -3 }
  expect best_fit(Frozen.of(roots), brief_for("Am F C G", shift: 1))?.score.clashes == 8
}

test "half and double time reach tempos that stretching can't" {
  expect best_version(roots, brief_for("Gm", tempo: 195))?.feel == :half
  expect best_version(roots, brief_for("Gm", tempo: 52))?.feel == :double
  expect best_version(roots, brief_for("Gm", tempo: 140)) is none
}

test "when two feels are in reach, the chords decide" {
  expect best_version(roots, brief_for("Gm Eb Bb F", tempo: 140, stretch: 50))?.feel == :normal
  expect best_version(roots, brief_for("Gm % Eb % Bb % F %", tempo: 120, stretch: 50))?.feel
    == :half
}

test "a version doesn't win by being shorter" {
  // As written, this bar clashes on both of its strong beats. In half time it takes two bars, and
  // the C gets a strong beat, so it clashes on three of four.
  line = line_of([38, 36, 38, 38], steps: 4)
  brief = brief_for(each("C", "C C"), tempo: 140, stretch: 50, shift: 0)
  expect best_version(line, brief)?.feel == :half
}

test "of the versions with no clash, the least shifted wins, but a bass goes to the root" {
  // F is a semitone above E, two below G and five above C.
  expect best_version(line_of([41], instrument: :lead), brief_for("C"))?.shift == -1
  expect best_version(line_of([41]), brief_for("C"))?.shift == -5
}

test "drums are tried unshifted only" {
  drums = Frozen.of(line_of([36, 38], instrument: :drums))
  expect try_every_version(drums, brief_for("F#"))
      .map(fit => fit.part.notes.map(note => note.pitch))
    == [[36, 38]]
}

test "a bass line that's wrong just after the strong beats isn't clash-free" {
  fit = best_fit(named("Rooftop Offbeat"), brief_for("Am F C G", tempo: 117, stretch: 8, shift: 3))
    else panic("it's within the limits")
  expect (fit.version.shift, fit.score.clashes, fit.score.points()) == (-1, 2, 50)
  expect fit.score.strong_beats[4..6] == [:clash, :clash]
}

test "a line on beats two and four is judged against those beats' chords" {
  (chords, clashes) = each(("| C Bb C Bb |", 7), ("| Bb C Bb C |", 16))
  fit = best_fit(named("Rooftop Offbeat"), brief_for(chords, tempo: 230, stretch: 0, shift: 0))
    else panic("it needs no stretch in half time")
  expect fit.version.feel == :half
  expect (fit.score.clashes, fit.score.strong_beats.size) == (clashes, 16)
}
