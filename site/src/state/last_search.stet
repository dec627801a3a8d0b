// The last search that was finished. It can lag behind the desk and the picks, so it's only for
// drawing. What's played, starred or downloaded comes from fresh.stet.
import ./desk
import ./library
import ./pacing
import ./picks
import ../fitting/fits { Brief, Fit }
import ../fitting/searching { Picks, search }
import ../fitting/versions { Version }

// The fits that were found, and what they were searched with.
data Search { brief: Brief, picks: Picks, fits: List<Fit> }

var finished = Search {
  brief: desk.brief,
  picks: picks.for_song,
  fits: search(library.loops, desk.brief, picks: picks.for_song),
}

pub live fits = @finished.fits
pub live is_out_of_date = @finished.brief != desk.brief or @finished.picks != picks.for_song

// A change drops the search that's under way, so however many come, there's one left to wait for.
task catch_up {
  run while @is_out_of_date
  restart on desk.brief, picks.for_song

  (brief, wanted) = (desk.brief, picks.for_song)
  found = await search(library.loops, brief, picks: wanted, pause: () => await pacing.give_way())
  @finished = Search { brief, picks: wanted, fits: found }
}

pub fn fit_of(id: Int) -> Fit? { @fits.first_where(fit => fit.pattern.id == id) }

pub fn pick_of(id: Int) -> Version? { @finished.picks.get(id) }

// Whether the loop has a pick that the limits or the tempo don't allow, so that this is its best.
pub fn replaces_pick(fit: Fit) -> Bool {
  pick_of(fit.pattern.id) is some(picked) and picked != fit.version
}
