import ./fits { Fit, try_every_version, try_version }
import ./samples { brief_for, line_of }
import ../library/catalog
import ../music/charts { ChordLine }
import ../music/transposing { transpose }

// Loop 2 is the drums.
fn band() -> List<Frozen<Pattern>> {
  [line_of([36]), line_of([60], instrument: :keys), line_of([36], instrument: :drums)].map(
    pattern => Frozen.of(pattern)
  )
}

fn at(shift: Int) -> Version { Version { feel: :normal, shift } }

test "a pick keeps its feel and its kind, and replaces only its own loop's" {
  recut = Version { feel: :double, shift: 2, is_recut: true }
  carried = carry(Map.of_pairs([(0, recut)]), Map.of_pairs([(0, at(-3)), (1, at(4))]), -1, band())
  expect carried == Map.of_pairs([(0, Version { ..recut, shift: 1 }), (1, at(4))])
}

test "a drum loop's pick is the only one that comes along unshifted" {
  picks = Map.of_pairs([(1, at(0)), (2, at(0)), (800, at(0)), (-1, at(0))])
  expect carry(picks, Map(), 1, band())
    == Map.of_pairs([(1, at(1)), (2, at(0)), (800, at(1)), (-1, at(1))])
}

test "a pick changes octave only past six semitones" {
  expect [0, 6, 7, 11, 12, 18, 19, -6, -7, -12, -18].map(shift => within_reach(at(shift)).shift)
    == [0, 6, -5, -1, 0, 6, -5, -6, 5, 0, -6]
}

test "a step is undone by the opposite one, even from the furthest shift" {
  picks = Map.of_pairs([(0, at(6)), (1, at(-6)), (2, at(0))])
  step: KeyStep = each(-1, 1)
  expect carry(carry(picks, Map(), step, band()), Map(), -step, band()) == picks
}

// All that goes into a fit, except for the shift.
fn how_it_sits(fit: Fit) -> Text {
  beats = fit.score.strong_beats.map(verdict => verdict.name).join(" ")
  bars = fit.part.sources.map(bar => "{bar}").join(" ")
  off = "{fit.score.percent_off_chord}% off chord, {fit.score.percent_off_key}% off key"
  "{beats}, from {bars}, {off}, {fit.score.percent_roots_missed}% missed"
}

test "in all twelve keys, a carried pick sits on the chords as it did at first" {
  set_time_limit(120s)
  library = catalog.generate()
  first: Text = each("Am F C G", "Dm7 G7(b9) | C#b5 | C/E / / Bb", "Esus2 B5")
  step: KeyStep = each(-1, 1)
  for id in 0..library.size by 37 {
    for fit in try_every_version(library[id], brief_for(first, stretch: 50, allows_recut: true)) {
      var chords = ChordLine(first), picks = Map.of_pairs([(id, fit.version)])
      for _ in 0..12 {
        chords = transpose(chords, step)
        picks = carry(picks, Map(), step, library)
        brief = brief_for(chords.text, stretch: 50, allows_recut: true)
        moved = try_version(library[id], within_reach(picks[id]), brief)
        expect moved.map(it => how_it_sits(it)) == how_it_sits(fit)
      }
    }
  }
}
