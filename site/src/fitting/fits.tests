import ./recutting { pieces_of }
import ./samples { brief_for, line_of }
import ../library/catalog
import ../music/naming { note_name }
import ../music/patterns { WrittenNote }
import ../music/songs { Tempo }

fn best_version(pattern: Pattern, brief: Brief) -> Version? {
  best_fit(Frozen.of(pattern), brief)?.version
}

fn named(name: Str) -> Frozen<Pattern> {
  catalog.generate().first_where(it => it.name == name) else panic("it's in the library")
}

// The roots of Gm, E♭, B♭ and F, with a bar for each.
const roots = line_of([43, 39, 46, 41], steps: 16)

test "a loop is shifted into the song's key, if the limit lets it get there" {
  expect best_version(roots, brief_for("Am F C G", shift: 2)) == Version { feel: :normal, shift: 2 }
  expect best_version(roots, brief_for("Em C G D", shift: 3))
    == Version { feel: :normal, shift: -3 }
  expect best_fit(Frozen.of(roots), brief_for("Am F C G", shift: 1))?.score.clashes == 8
}

test "half and double time reach tempos that stretching can't" {
  expect best_version(roots, brief_for("Gm", tempo: 195))?.feel == :half
  expect best_version(roots, brief_for("Gm", tempo: 52))?.feel == :double
  expect best_version(roots, brief_for("Gm", tempo: 140)) is none
}

test "when two feels are in reach, the chords decide" {
  expect best_version(roots, brief_for("Gm Eb Bb F", tempo: 140, stretch: 50))?.feel == :normal
  expect best_version(roots, brief_for("Gm % Eb % Bb % F %", tempo: 120, stretch: 50))?.feel
    == :half
}

test "a version doesn't win by being shorter" {
  // As written, this bar clashes on both of its strong beats. In half time it takes two bars, and
  // the C gets a strong beat, so it clashes on three of four.
  line = line_of([38, 36, 38, 38], steps: 4)
  brief = brief_for(each("C", "C C"), tempo: 140, stretch: 50, shift: 0)
  expect best_version(line, brief)?.feel == :half
}

test "of the versions with no clash, the least shifted wins, but a bass goes to the root" {
  // F is a semitone above E, two below G and five above C.
  expect best_version(line_of([41], instrument: :lead), brief_for("C"))?.shift == -1
  expect best_version(line_of([41]), brief_for("C"))?.shift == -5
}

test "drums are tried unshifted only" {
  drums = Frozen.of(line_of([36, 38], instrument: :drums))
  expect try_every_version(drums, brief_for("F#"))
      .map(fit => fit.part.notes.map(note => note.pitch))
    == [[36, 38]]
}

test "a bass line that's wrong just after the strong beats isn't clash-free" {
  fit = best_fit(named("Rooftop Offbeat"), brief_for("Am F C G", tempo: 117, stretch: 8, shift: 3))
    else panic("it's within the limits")
  expect (fit.version.shift, fit.score.clashes, fit.score.points()) == (-1, 2, 50)
  expect fit.score.strong_beats[4..6] == [:clash, :clash]
}

test "a line on beats two and four is judged against those beats' chords" {
  (chords, clashes) = each(("| C Bb C Bb |", 7), ("| Bb C Bb C |", 16))
  fit = best_fit(named("Rooftop Offbeat"), brief_for(chords, tempo: 230, stretch: 0, shift: 0))
    else panic("it needs no stretch in half time")
  expect fit.version.feel == :half
  expect (fit.score.clashes, fit.score.strong_beats.size) == (clashes, 16)
}

test "a recut costs three points even if nothing moved" {
  brief = brief_for("Gm Eb Bb F", shift: 0, allows_recut: true)
  [written, same] = try_every_version(Frozen.of(roots), brief) else panic("there are two kinds")
  expect same.part.notes == written.part.notes
  expect (written.score.points(), same.score.points()) == (100, 97)
}

test "a tie goes to a version as written, even if a recut has the lower shift" {
  // E♭ and A♭ are both in the chord if they're shifted by +4, and one of them is at -1 or +1.
  brief = brief_for("C C", allows_recut: true)
  line = line_of([63, 68], steps: 16, instrument: :lead)
  tried = try_every_version(Frozen.of(line), brief).filter(fit => fit.score.points() == 96)
  expect tried.map(fit => (fit.version.shift, fit.version.is_recut))
    == [(4, false), (-1, true), (1, true)]
  expect best_version(line, brief) == Version { feel: :normal, shift: 4 }
}

test "a loop with a silent bar may be recut to nothing" {
  late = Pattern { ..roots, notes: [WrittenNote { step: 16, steps: 16, pitch: 37 }] }
  version = Version { feel: :normal, shift: 0, is_recut: true }
  fit = try_version(Frozen.of(late), version, brief_for("C", allows_recut: true))
    else panic("it's allowed")
  expect fit.part.notes.is_empty() and fit.score.points() == 77
}

fn usual(chords: Str, tempo: Tempo) -> Brief {
  brief_for(chords, tempo: tempo, stretch: 8, shift: 3, allows_recut: true)
}

fn best_of(name: Str, brief: Brief) -> Fit {
  best_fit(named(name), brief) else panic("it's within the limits")
}

fn Fit.summary(self) -> Text {
  pieces = pieces_of(@part, @version.feel, @brief.song.chart).map(it => "{it}").join(" ")
  kind = if @version.is_recut { "from {pieces}" } else { "as written" }
  "{@version.feel.name}, {@version.shift} st, {kind}, {@score.clashes} clashes, {@score.points()}"
}

// Each note is its name and how many beats it lasts.
fn Fit.melody(self) -> Text {
  @part.notes.map(it => "{note_name(it.pitch)}:{(it.end - it.start) / 8}").join(" ")
}

test "Velvet Tresillo has seven versions of each kind over D C G G" {
  brief = usual("D C G G", 100)
  expect try_every_version(named("Velvet Tresillo"), brief).map(fit => fit.score.clashes)
    == [7, 7, 6, 3, 8, 5, 8, 2, 4, 2, 0, 8, 1, 7]
  best = best_of("Velvet Tresillo", brief)
  expect best.summary() == "normal, 0 st, from 4 2 3 1, 0 clashes, 96"
  expect best.part.notes.map(it => it.pitch) == [38, 45, 45, 36, 48, 43, 43, 55, 50, 43, 55, 50]
}

test "Willow Walk follows the blues" {
  expect best_of("Willow Walk", usual("E7 % % % A7 % E7 % B7 A7 E7 B7", 108)).summary()
    == "normal, 0 st, from 1 1 1 1 2 2 1 1 3 2 1 3, 0 clashes, 95"
}

test "Lantern Anchor is cut in two only where the chord changes on a third beat" {
  best = best_of("Lantern Anchor", usual("C | Am F | G / / C | F", 100))
  expect best.summary() == "normal, 1 st, from 1 1 2 3 4, 0 clashes, 88"
  expect best.melody() == "C:4 C:2 F:2 G:4 F:4"
}

test "Indigo Anchor holds a note through two pieces in half time, and strikes it afresh later" {
  best = best_of("Indigo Anchor", usual("E A B A", 150))
  expect best.summary() == "half, -1 st, from 2 2 1 2, 0 clashes, 81"
  expect best.melody() == "E:8 F♯:4 E:4"
}

test "over Am F C G, a loop is recut only if that beats it as written" {
  brief = usual("Am F C G", 96)
  expect best_of("Marble Anchor", brief).summary()
    == "double, 2 st, from 1 2 7 7 3 3 5 5, 0 clashes, 91"

  for (name, points, recut_points) in [("Juniper Octaves", 94, 91), ("Willow Jangle", 81, 81)] {
    best = best_of(name, brief)
    expect best.summary() == "normal, -3 st, as written, 0 clashes, {points}"
    other = try_version(best.pattern, Version { ..best.version, is_recut: true }, brief)
    expect other?.score.clashes == 0 and other?.score.points() == recut_points
  }
}
