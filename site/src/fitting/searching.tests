import ./samples { brief_for }
import ./versions { ShiftLimit, StretchLimit }
import ../library/catalog
import ../music/charts { Chart }
import ../music/songs { Tempo }

// A slow model, which works in beats from the written notes, and asks at each strong beat which of
// them is sounding. `speed` is how many of the loop's beats pass in one of the song's.
fn model_clashes(pattern: Pattern, speed: F64, shift: Int, chart: Chart) -> Int {
  if pattern.instrument == :drums { return 0 }

  var beats = chart.beats.size, clashes = 0
  while F64(beats) * speed < F64(pattern.bars * 4) { beats += chart.beats.size }
  for beat in 0..beats by 2 {
    step = (F64(beat) * speed * 4.0).to_int_clamped(0, 10_000) % (pattern.bars * 16)
    tones = chart.beats[beat % chart.beats.size].tones
    sounding = pattern.notes.filter(note => note.step <= step < note.step + note.steps)
    is_clash = sounding.any(note => {
      gaps = tones.map(tone => (note.pitch + shift - tone) % 12)
      not gaps.has(0) and (pattern.instrument == :bass or gaps.has(1) or gaps.has(11))
    })

    if is_clash { clashes += 1 }
  }

  clashes
}

fn model_fewest_clashes(pattern: Pattern, brief: Brief) -> Int? {
  var counts = List<Int>()
  for speed in [0.5, 1.0, 2.0] {
    percent = F64(brief.song.tempo.units) * speed / F64(pattern.tempo) - 100.0
    if percent.abs() > F64(brief.limits.stretch) { continue }
    for shift in -brief.limits.shift..=brief.limits.shift {
      counts.push(model_clashes(pattern, speed, shift, brief.song.chart))
    }
  }

  counts.min()
}

const bars = ["Am", "F", "C G", "Bb7", "F#m7b5 B7", "Ebmaj7 / / D/F#", "Gsus4 G C"]

type BarChoice = Int where 0 <= it < 7

test "the search finds what a slow model does" (
  first: BarChoice,
  rest: List<BarChoice>,
  tempo: Tempo,
  stretch: StretchLimit,
  shift: ShiftLimit,
  share: u8,
) {
  // A chart has at most 32 bars, and each run takes a sixteenth of the library, to stay quick.
  chords = ([first] + rest[..min(rest.size, 31)]).map(choice => "{bars[choice]} |").join(" ")
  library = catalog.generate().filter(pattern => pattern.id % 16 == Int(share) % 16)
  brief = brief_for(chords, tempo: tempo, stretch: stretch, shift: shift)

  found = search(library, brief)
  expect found.size
    == library.count(pattern => model_fewest_clashes(pattern.value, brief) is not none)
  for fit in found {
    expect fit.score.clashes == model_fewest_clashes(fit.pattern.value, brief)
  }
}
