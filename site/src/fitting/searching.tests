import ./recutting { model_recut }
import ./samples { brief_for }
import ./scoring { Penalties }
import ./versions { Feel, ShiftLimit, StretchLimit }
import ../library/catalog
import ../music/charts { Chart }
import ../music/patterns { WrittenNote }
import ../music/songs { Tempo }

// A slow model, which works in beats from the written notes, and asks at each strong beat which of
// them is sounding, or else is struck next. `speed` is how many of the loop's beats pass in one of
// the song's.
fn model_clashes(pattern: Pattern, speed: F64, shift: Int, chart: Chart) -> Int {
  if pattern.instrument == :drums { return 0 }

  var clashes = 0
  for beat in 0..model_beats(pattern, speed, chart) by 2 {
    on_beat = (F64(beat) * speed * 4.0).to_int_clamped(0, 10_000)
    step = on_beat % (pattern.bars * 16)
    var judged = pattern.notes.filter(note => note.step <= step < note.step + note.steps), late = 0
    while judged.is_empty() and F64(late + 1) < 8.0 * speed {
      late += 1
      judged = pattern.notes.filter(note => note.step == (on_beat + late) % (pattern.bars * 16))
    }

    struck_in = if F64(late) < 4.0 * speed { beat } else { beat + 1 }
    tones = chart.beats[struck_in % chart.beats.size].tones
    is_clash = judged.any(note => {
      gaps = tones.map(tone => (note.pitch + shift - tone) % 12)
      not gaps.has(0) and (pattern.instrument == :bass or gaps.has(1) or gaps.has(11))
    })

    if is_clash { clashes += 1 }
  }

  clashes
}

fn model_beats(pattern: Pattern, speed: F64, chart: Chart) -> Int {
  var beats = chart.beats.size
  while F64(beats) * speed < F64(pattern.bars * 4) { beats += chart.beats.size }
  beats
}

// This is in clashes a beat.
fn model_fewest_clashes(pattern: Pattern, brief: Brief) -> F64? {
  var rates = List<F64>()
  for speed in [0.5, 1.0, 2.0] {
    percent = F64(brief.song.tempo.units) * speed / F64(pattern.tempo) - 100.0
    if percent.abs() > F64(brief.limits.stretch) { continue }
    for shift in -brief.limits.shift..=brief.limits.shift {
      clashes = model_clashes(pattern, speed, shift, brief.song.chart)
      rates.push(F64(clashes) / F64(model_beats(pattern, speed, brief.song.chart)))
    }
  }

  rates.min()
}

const bars = ["Am", "F", "C G", "Bb7", "F#m7b5 B7", "Ebmaj7 / / D/F#", "Gsus4 G C"]

type BarChoice = Int where 0 <= it < 7

test "the search finds what a slow model does" (
  first: BarChoice,
  rest: List<BarChoice>,
  tempo: Tempo,
  stretch: StretchLimit,
  shift: ShiftLimit,
  share: u8,
) {
  // A chart has at most 32 bars, and each run takes a sixteenth of the library, to stay quick.
  chords = ([first] + rest[..min(rest.size, 31)]).map(choice => "{bars[choice]} |").join(" ")
  library = catalog.generate().filter(pattern => pattern.id % 16 == Int(share) % 16)
  brief = brief_for(chords, tempo: tempo, stretch: stretch, shift: shift)

  found = search(library, brief)
  expect found.size
    == library.count(pattern => model_fewest_clashes(pattern.value, brief) is not none)
  for fit in found {
    expect F64(fit.score.clashes) / F64(fit.part.bars * 4)
      == model_fewest_clashes(fit.pattern.value, brief)
  }
}

table speed_of(feel: Feel) -> F64 {
  :half   => 0.5
  :normal => 1.0
  :double => 2.0
}

// The pitches that sound on each of the song's ticks, of which a beat has 8.
fn model_ticks(pattern: Pattern, version: Version, chart: Chart) -> List<List<Int>> {
  var steps = List.filled(pattern.bars * 16, List<Int>())
  for note in pattern.notes {
    for step in note.step..note.step + note.steps { steps[step].push(note.pitch + version.shift) }
  }

  var ticks = List<List<Int>>(), step = 0.0
  while step < F64(steps.size) or ticks.size % (chart.beats.size * 8) != 0 {
    ticks.push(steps[step.to_int_clamped(0, 10_000) % steps.size])
    step += speed_of(version.feel) / 2.0
  }

  ticks
}

// A recut is written out as a loop of its own, to be played in double time, where a step is a tick.
fn model_played(pattern: Pattern, version: Version, chart: Chart) -> (Pattern, Version) {
  if not version.is_recut { return (pattern, version) }
  part = model_recut(pattern, version, chart)
  notes =
    part.notes.map(it => WrittenNote { step: it.start, steps: it.end - it.start, pitch: it.pitch })
  (Pattern { ..pattern, bars: 2 * part.bars, notes }, Version { feel: :double, shift: 0 })
}

data ModelFit { version: Version, clashes: Int, bars: Int, penalties: Penalties, points: Int }

// Scores a version by listening to it a tick at a time, or gives none if it's outside the limits.
fn model_fit(pattern: Pattern, version: Version, brief: Brief) -> ModelFit? {
  (chart, speed) = (brief.song.chart, speed_of(version.feel))
  tenths = F64(brief.song.tempo.units) * speed * 10.0 / F64(pattern.tempo) - 1000.0
  if tenths.abs() > 10.0 * F64(brief.limits.stretch) { return none }
  if version.shift.abs() > brief.limits.shift { return none }
  if pattern.instrument == :drums and version.shift != 0 { return none }
  if version.is_recut and (pattern.instrument == :drums or not brief.limits.allows_recut) {
    return none
  }

  (played, played_as) = model_played(pattern, version, chart)
  ticks = model_ticks(played, played_as, chart)
  var heard = 0, off_chord = 0, off_key = 0, rests = 0, has_root = List<Bool>()
  for tick, pitches in ticks {
    beat = tick / 8 % chart.beats.size
    chord = chart.beats[beat]
    if tick % 32 == 0 or (tick % 8 == 0 and chord != chart.beats[beat - 1]) { has_root.push(false) }
    if pitches.any(pitch => pitch % 12 == chord.bass) { has_root[has_root.size - 1] = true }
    if tick % 16 == 0 and ticks[tick..tick + 16].all(it => it.is_empty()) { rests += 1 }
    for pitch in pitches {
      heard += 1
      if pattern.instrument == :drums or chord.tones.has(pitch % 12) { continue }
      off_chord += 1
      if not brief.song.scale.has(pitch) { off_key += 1 }
    }
  }

  clashes = model_clashes(played, speed_of(played_as.feel), played_as.shift, chart)
  strong_beats = ticks.size / 16
  missed = if pattern.instrument == :bass { has_root.count(it => not it) } else { 0 }
  lost = Penalties {
    clashes: percent_of(clashes, strong_beats),
    off_chord: (percent_of(off_chord, heard) * (strong_beats + 2 * rests)).ceil_div(
      4 * strong_beats
    ),
    off_key: percent_of(off_key, heard).ceil_div(2),
    roots: percent_of(missed, has_root.size).ceil_div(5),
    stretch: ((tenths + 0.5).floor().abs() / 20.0).ceil().to_int_clamped(0, 100),
    shift: version.shift.abs(),
    recut: if version.is_recut { 3 } else { 0 },
  }

  total = lost.clashes
    + lost.off_chord
    + lost.off_key
    + lost.roots
    + lost.stretch
    + lost.shift
    + lost.recut
  ModelFit { version, clashes, bars: ticks.size / 32, penalties: lost, points: max(0, 100 - total) }
}

fn ModelFit.clashes_a_bar(self) -> F64 { F64(@clashes) / F64(@bars) }

fn percent_of(part: Int, whole: Int) -> Int { (100 * part).ceil_div(whole) }

// The versions that may be listed, of which there are several if they tie.
fn model_choices(pattern: Pattern, brief: Brief, pick: Version?) -> List<ModelFit> {
  var allowed = List<ModelFit>()
  for feel in Feel.all {
    for shift in -7..=7 {
      kinds = [false, true].map(is_recut => Version { feel, shift, is_recut })
      allowed.append(kinds.filter_map(version => model_fit(pattern, version, brief)))
    }
  }

  if allowed.first_where(it => pick == it.version) is some(picked) { return [picked] }
  cleanest = allowed.filter(it => allowed.all(other => it.clashes_a_bar() <= other.clashes_a_bar()))
  tied = cleanest.filter(it => cleanest.all(other => it.points >= other.points))
  tied.filter(it => not it.version.is_recut or tied.all(other => other.version.is_recut))
}

type Section = List<BarChoice> where 1 <= it.size <= 8

test "the search gives the slow model's versions and points, in order, whatever has been picked" (
  section: Section,
  tempo: Tempo,
  stretch: StretchLimit,
  shift: ShiftLimit,
  share: u8,
) {
  chords = section.map(choice => "{bars[choice]} |").join(" ")
  library = catalog.generate().filter(pattern => pattern.id % 23 == Int(share) % 23)
  allows_recut = each(false, true)
  brief =
    brief_for(chords, tempo: tempo, stretch: stretch, shift: shift, allows_recut: allows_recut)

  // Every other loop has a pick, which the limits may or may not allow.
  picks = Map.of(
    library.filter(it => it.id % 2 == 0),
    it => (
      it.id,
      Version { feel: Feel.all[it.id % 3], shift: it.id % 7 - 3, is_recut: it.id % 4 == 0 },
    ),
  )

  found = search(library, brief, picks: picks)
  for pattern in library {
    choices = model_choices(pattern.value, brief, picks.get(pattern.id))
    listed = found.filter(fit => fit.pattern == pattern)
    expect listed.size == min(1, choices.size)
    for fit in listed {
      expect choices.has(ModelFit {
        version: fit.version,
        clashes: fit.score.clashes,
        bars: fit.part.bars,
        penalties: fit.score.penalties,
        points: fit.score.points(),
      })
    }
  }

  ranks = found.map(fit => (100 - fit.score.points(), fit.score.clashes))
  expect ranks == ranks.sorted()
}

test "a nine in brackets gives the results of add9" {
  library = catalog.generate()
  [bracketed, added] = ["C(9) Cm(9)", "Cadd9 Cmadd9"].map(chords => {
    found = search(library, brief_for(chords, tempo: 96, stretch: 8, shift: 3))
    found.map(fit => (fit.pattern.id, fit.version, fit.score))
  }) else panic("there are two charts")

  expect bracketed == added and not added.is_empty()
}

// How many basses are clash-free, and how many are listed.
fn clean_basses(chords: Str, tempo: Tempo, shift: ShiftLimit, allows_recut: Bool) -> (Int, Int) {
  brief = brief_for(chords, tempo: tempo, stretch: 8, shift: shift, allows_recut: allows_recut)
  basses = search(catalog.generate(), brief).filter(fit => fit.pattern.instrument == :bass)
  (basses.count(fit => fit.score.clashes == 0), basses.size)
}

test clean_basses {
  "D C G G", 100, 3, false                       => (0, 64)
  "D C G G", 100, 3, true                        => (53, 64)
  "D C G G", 100, 0, true                        => (24, 64)
  "E7 % % % A7 % E7 % B7 A7 E7 B7", 108, 3, true => (53, 66)
  "E A B A", 150, 3, true                        => (38, 63)
}

test "the drum results are the same whether or not recutting is allowed" {
  [off, on] = [false, true].map(allows_recut => {
    brief = brief_for("D C G G", stretch: 8, shift: 3, allows_recut: allows_recut)
    drums = search(catalog.generate(), brief).filter(fit => fit.pattern.instrument == :drums)
    drums.map(fit => (fit.version, fit.part, fit.score))
  }) else panic("there are two searches")

  expect on == off and on.size == 27
}
