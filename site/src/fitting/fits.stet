// Tries every version of a loop that the limits allow, and picks the best.
import ./arranging { Part, arrange, is_shifted }
import ./clashing { clashes_of }
import ./recutting { recut }
import ./scoring { Score, score_part }
import ./splicing { is_cut_from }
import ./versions { Limits, Version, every_version, keeps_to, stretch_in_tenths }
import ../music/charts { Chart }
import ../music/patterns { Pattern }
import ../music/songs { Song }

// What the engineer has asked for.
pub data Brief { song: Frozen<Song>, limits: Limits }

pub spec fn Brief.permits(self, pattern: Pattern, version: Version) -> Bool {
  keeps_to(@limits, pattern, @song.tempo, version)
}

// One version of a loop, with its notes and their score. Every result is one of these, and only
// this file can make or change one.
pub type Fit {
  pub readonly brief: Brief,
  pub readonly pattern: Frozen<Pattern>,
  pub readonly version: Version,
  pub readonly part: Part,
  pub readonly score: Score,
}
  claim @brief.permits(@pattern.value, @version)
  claim if @version.is_recut {
    is_cut_from(@part.notes, @pattern.value, @version, @part.sources)
  } else {
    is_shifted(@part.notes, @pattern.value, @version.shift) and @part.sources.is_empty()
  }
  // Whatever the version says, a kick drum never turns into a snare.
  claim if @pattern.instrument == :drums { is_shifted(@part.notes, @pattern.value, 0) }
  claim @part == part_of(@pattern.value, @version, @brief.song.chart)
  claim @part.loop_id == @pattern.id
  claim @part.bars > 0 and @part.bars % @brief.song.chart.bars() == 0
  claim @score == score_of(@part, @pattern.value, @version, @brief.song.value)
  // The clashes that are reported are those of the very notes that will be played.
  claim @score.clashes == clashes_of(@part, @brief.song.chart)

pub fn Fit.stretch_in_tenths(self) -> Int {
  // Not even rounding shows a stretch that's over the limit.
  claim result.abs() <= 10 * @brief.limits.stretch

  // It's the real stretch, to the nearest tenth. These are in thousandths of a beat a minute.
  spec played = @brief.song.tempo.units * match @version.feel {
    :half => 5
    :normal => 10
    :double => 20
  }

  claim 2 * ((1000 + result) * @pattern.tempo - played).abs() <= @pattern.tempo

  stretch_in_tenths(@pattern.value, @brief.song.tempo, @version.feel)
}

fn part_of(pattern: Pattern, version: Version, chart: Chart) -> Part {
  if version.is_recut { recut(pattern, version, chart) } else { arrange(pattern, version, chart) }
}

fn score_of(part: Part, pattern: Pattern, version: Version, song: Song) -> Score {
  score_part(part, song, stretch_in_tenths(pattern, song.tempo, version.feel), version)
}

pub fn try_version(pattern: Frozen<Pattern>, version: Version, brief: Brief) -> Fit? {
  claim (result is not none) == brief.permits(pattern.value, version)
  claim if result is some(fit) { fit.is_for(pattern, brief) and fit.version == version }

  if not brief.limits.allow(pattern.value, brief.song.tempo, version) { return none }
  part = part_of(pattern.value, version, brief.song.chart)
  score = score_of(part, pattern.value, version, brief.song.value)
  Fit { brief, pattern, version, part, score }
}

pub spec fn Fit.is_for(self, pattern: Frozen<Pattern>, brief: Brief) -> Bool {
  @pattern == pattern and @brief == brief
}

pub fn try_every_version(pattern: Frozen<Pattern>, brief: Brief) -> List<Fit> {
  claim every fit in result { fit.is_for(pattern, brief) }
  claim every version: Version {
    if brief.permits(pattern.value, version) {
      any fit in result { fit.version == version }
    }
  }

  claim every later in 0..result.size {
    every earlier in 0..later {
      result[later].version.is_recut or not result[earlier].version.is_recut
    }
  }

  every_version().filter_map(version => try_version(pattern, version, brief))
}

// The best version clashes least often, and then has the most points. A tie goes to the one that
// was tried first, so never to a recut over one as written.
pub fn best_fit(pattern: Frozen<Pattern>, brief: Brief) -> Fit? {
  claim (result is none) == every version: Version { not brief.permits(pattern.value, version) }
  claim if result is some(best) { best.is_for(pattern, brief) }

  // No other version clashes less in the same time, or as little and has more points.
  claim every version: Version {
    if result is some(best) and try_version(pattern, version, brief) is some(other) {
      (ours, theirs) = (best.score.clashes * other.part.bars, other.score.clashes * best.part.bars)
      ours < theirs or (ours == theirs and best.score.points() >= other.score.points())
    }
  }

  // A recut is the best only if it beats every version as written.
  claim every other in try_every_version(pattern, brief) {
    if result is some(best) and best.version.is_recut and not other.version.is_recut {
      (ours, theirs) = (best.score.clashes * other.part.bars, other.score.clashes * best.part.bars)
      ours < theirs or best.score.points() > other.score.points()
    }
  }

  tried = try_every_version(pattern, brief)
  var best = 0
  for index, fit in tried {
    invariant 0 <= best <= index and (best < index or index == 0)
    invariant every other in tried[..index] { not other.beats(tried[best]) }
    invariant every other in tried[..best] { tried[best].beats(other) }

    if fit.beats(tried[best]) { best = index }
  }

  tried.get(best)
}

// A slower feel can take more bars, so two versions' clashes are counted over the same number.
fn Fit.beats(self, other: Fit) -> Bool {
  (ours, theirs) = (@score.clashes * other.part.bars, other.score.clashes * @part.bars)
  ours < theirs or (ours == theirs and @score.points() > other.score.points())
}
