// The loops that fit the song.
import json { Json }
import storage
import ./desk
import ../fitting/fits { Fit }
import ../fitting/searching { Picks, search }
import ../fitting/versions { Version }
import ../library/catalog

// Picks apply only to the chords that they were heard over.
data Picked is Json { chords: Text = "", versions: Picks = Map() }

// As with the song, each tab has its own, and the last to change is what's saved.
live saved = storage.slot("picks", Picked {})
var picked = @saved.value

live chords = desk.chart.beats.map(chord => chord.name).join(" ")
pub live picks: Picks = if @picked.chords == @chords { @picked.versions } else { Map() }

pub live library = catalog.generate()
pub live found = search(@library, desk.brief, picks: @picks)

// This is none if no version of that loop is within the limits.
pub fn fit_of(id: Int) -> Fit? { @found.first_where(fit => fit.pattern.id == id) }

// The version takes the place of the loop's best everywhere, and none brings the best back.
pub fn pick(id: Int, version: Version?) {
  var versions = @picks
  if version is some(chosen) { versions[id] = chosen } else { _ = versions.swap_remove(id) }
  @picked = Picked { chords: @chords, versions }
  @saved.set(@picked)
}
