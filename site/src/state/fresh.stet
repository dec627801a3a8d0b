// Scores one loop for the desk and the picks as they are now, without waiting for the search.
// Whatever is played, starred or downloaded comes from here, so it's never out of date.
import ./desk
import ./library
import ./picks
import ../fitting/fits { Fit }
import ../fitting/searching { search }

// This is none if no version of the loop is within the limits.
pub fn fit_of(id: Int) -> Fit? {
  search([library.loops[id]], desk.brief, picks: picks.for_song).first()
}
