// Searches the whole library, and narrows what it finds.
import ./fits { Brief, Fit, best_fit }
import ../music/patterns { Pattern }

// Returns a version of each loop that can be brought within the limits, with the best first.
pub fn search(library: [Frozen<Pattern>], brief: Brief) -> List<Fit> {
  claim every fit in result {
    fit.brief == brief and brief.permits(fit.pattern.value, fit.version)
  }

  claim every i in 1..result.size { result[i - 1].score.points() >= result[i].score.points() }

  var found = library.filter_map(pattern => best_fit(pattern, brief))
  found.sort_by(fit => (-fit.score.points(), fit.score.clashes))
  found
}
