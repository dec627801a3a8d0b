// The loops that are searched.
import ../library/catalog

// A loop's id is its place in the list.
pub live loops = catalog.generate()
