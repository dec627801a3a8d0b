// The loops that fit the song.
import ./desk
import ../fitting/fits { Fit }
import ../fitting/searching { search }
import ../library/catalog

pub live library = catalog.generate()
pub live found = search(@library, desk.brief)

// This is none if no version of that loop is within the limits.
pub fn fit_of(id: Int) -> Fit? { @found.first_where(fit => fit.pattern.id == id) }
