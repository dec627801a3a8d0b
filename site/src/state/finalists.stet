// The short list. It keeps only ids, so each finalist is always fitted to the song as it is now.
import ./results
import ./selection

pub var ids: List<Int> = []

// These go on playing under whichever loop is open, as when a bass line is tried over some drums.
pub var layered_ids: List<Int> = []

pub live layers = @ids
  .filter(id => @layered_ids.has(id) and selection.current_id != id)
  .filter_map(id => results.fit_of(id))

pub fn toggle(id: Int) {
  toggle_in(edit @ids, id)
  @layered_ids.retain(other => other != id)
}

pub fn toggle_layer(id: Int) { toggle_in(edit @layered_ids, id) }

fn toggle_in(edit list: List<Int>, id: Int) {
  if list.has(id) { list.retain(other => other != id) } else { list.push(id) }
}
