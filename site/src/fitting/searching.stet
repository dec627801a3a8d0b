// Searches the whole library.
import ./fits { Brief, Fit, best_fit, try_version }
import ./versions { Version }
import ../music/patterns { Pattern }

// Versions that were picked by ear, by their loops' ids.
pub type Picks = Map<Int, Version>

// Returns a version of each loop that can be brought within the limits, with the best first.
// It calls `pause` before each loop, so that a page can see to other things meanwhile.
pub fn search(
  library: [Frozen<Pattern>],
  brief: Brief,
  picks: Picks = Map(),
  pause: fn() = never_pause,
) -> List<Fit> {
  claim every fit in result {
    fit.brief == brief and brief.permits(fit.pattern.value, fit.version)
  }

  claim every pattern in library {
    every version: Version {
      if brief.permits(pattern.value, version) {
        any fit in result { fit.pattern == pattern }
      }
    }
  }

  // No loop is listed twice, and none that isn't in the library.
  claim every pattern: Frozen<Pattern> {
    result.count(fit => fit.pattern == pattern) <= library.count(it => it == pattern)
  }

  // Each is listed as its pick if the limits allow that, and otherwise as its best version.
  claim every fit in result {
    if picks.get(fit.pattern.id) is some(pick) and brief.permits(fit.pattern.value, pick) {
      fit.version == pick
    } else {
      best_fit(fit.pattern, brief) == fit
    }
  }

  claim every i in 1..result.size { result[i - 1].score.points() >= result[i].score.points() }
  claim every i in 1..result.size {
    (above, below) = (result[i - 1].score, result[i].score)
    if above.points() == below.points() { above.clashes <= below.clashes }
  }

  var found = List<Fit>()
  for index, pattern in library {
    invariant found == library[..index].filter_map(it => picked_or_best(it, brief, picks))

    pause()
    if picked_or_best(pattern, brief, picks) is some(fit) { found.push(fit) }
  }

  found.sort_by(fit => (-fit.score.points(), fit.score.clashes))
  found
}

pub fn never_pause() {}

fn picked_or_best(pattern: Frozen<Pattern>, brief: Brief, picks: Picks) -> Fit? {
  version = picks.get(pattern.id) else return best_fit(pattern, brief)
  try_version(pattern, version, brief) else best_fit(pattern, brief)
}
