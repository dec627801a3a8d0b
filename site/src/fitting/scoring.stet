// Gives an arranged loop its fit, by taking points from 100.
import ./arranging { Part }
import ./clashing { Verdict, clashes_of, clashing_beats, judge_strong_beats }
import ./straying { roots_missed, ticks_off_chord }
import ./versions { Version }
import ../music/charts { beats_per_bar }
import ../music/songs { Song }

const recut_penalty = 3

// The points that a version loses, out of 100.
pub data Penalties {
  clashes: Int,
  off_chord: Int,
  off_key: Int,
  roots: Int,
  stretch: Int,
  shift: Int,
  recut: Int = 0,
}

pub data Score {
  strong_beats: List<Verdict>,
  clashes: Int,
  percent_off_chord: Int,
  percent_off_key: Int,
  percent_roots_missed: Int,
  penalties: Penalties,
}

pub fn Score.points(self) -> Int {
  Penalties { clashes, off_chord, off_key, roots, stretch, shift, recut } = @penalties
  max(0, 100 - clashes - off_chord - off_key - roots - stretch - shift - recut)
}

pub fn score_part(part: Part, song: Song, stretch_in_tenths: Int, version: Version) -> Score {
  claim result.strong_beats == judge_strong_beats(part, song.chart)
  claim result.clashes == result.strong_beats.count(verdict => verdict == :clash)
  claim result.clashes == clashes_of(part, song.chart)

  strong_beats = judge_strong_beats(part, song.chart)
  prove strong_beats.map(verdict => verdict == :clash) == clashing_beats(part, song.chart)
  clashes = strong_beats.count(verdict => verdict == :clash)
  (percent_off_chord, percent_off_key) = straying_percentages(part, song)
  percent_roots_missed = missed_root_percentage(part, song)
  penalties = Penalties {
    clashes: (100 * clashes).ceil_div(strong_beats.size),
    off_chord: off_chord_penalty(percent_off_chord, strong_beats),
    off_key: percent_off_key.ceil_div(2),
    roots: percent_roots_missed.ceil_div(5),
    stretch: stretch_in_tenths.abs().ceil_div(20),
    shift: version.shift.abs(),
    recut: if version.is_recut { recut_penalty } else { 0 },
  }

  Score {
    strong_beats,
    clashes,
    percent_off_chord,
    percent_off_key,
    percent_roots_missed,
    penalties,
  }
}

// Each percent costs a quarter of a point. A loop can't clash where it rests, so the more strong
// beats that are rests, the nearer that gets to three quarters.
fn off_chord_penalty(percent: Int, strong_beats: [Verdict]) -> Int {
  rests = strong_beats.count(verdict => verdict == :rest)
  (percent * (strong_beats.size + 2 * rests)).ceil_div(4 * strong_beats.size)
}

// Returns the percentage of the notes' time that's outside the chord, and the percentage that's
// outside the song's key as well. Both are rounded up, so that 0 means none.
fn straying_percentages(part: Part, song: Song) -> (Int, Int) {
  // A loop with a silent bar could be recut to nothing.
  if part.instrument == :drums or part.notes.is_empty() { return (0, 0) }

  var total = 0, off_chord = 0, off_key = 0
  for note in part.notes {
    ticks = ticks_off_chord(note, song.chart)
    total += note.end - note.start
    off_chord += ticks
    if ticks > 0 and not song.scale.has(note.pitch) { off_key += ticks }
  }

  ((100 * off_chord).ceil_div(total), (100 * off_key).ceil_div(total))
}

// A bass line can avoid every clash and still not follow the song, as by sitting on one note. This
// is the percentage of the chords whose root it misses.
fn missed_root_percentage(part: Part, song: Song) -> Int {
  if part.instrument != :bass { return 0 }

  rounds = part.bars / song.chart.bars()
  missed = roots_missed(part.notes, 0, part.bars * beats_per_bar, song.chart)
  (100 * missed).ceil_div(rounds * song.changes.size)
}
