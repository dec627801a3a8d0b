// The short list. It keeps only ids, and a finalist's version is its pick for the song's chords.
import json { Json }
import storage
import ./fresh
import ./library
import ./picks
import ./selection

data ShortList is Json { ids: List<Int> = [] }

live saved = storage.slot("finalists", ShortList {})

// What's saved may have been written by hand, or for a larger library.
pub live ids = Set.of(@saved.value.ids).keys().filter(id => 0 <= id < library.loops.size)

// These go on playing under whichever loop is open, as when a bass line is tried over some drums.
pub var layered_ids: List<Int> = []

pub live layers = @ids
  .filter(id => @layered_ids.has(id) and selection.open_id != id)
  .filter_map(id => fresh.fit_of(id))

pub fn toggle(id: Int) {
  // A list that's out of date may show a loop that's now outside the limits.
  fresh_fit = fresh.fit_of(id)
  if fresh_fit is none and not @ids.has(id) { return }

  @saved.change(it => toggle_in(edit it.ids, id))
  @layered_ids.retain(other => other != id)

  // A star picks the version that's shown, since a new limit or tempo could change the best.
  if @ids.has(id) and fresh_fit is some(fit) { picks.set(id, fit.version) }
}

pub fn toggle_layer(id: Int) { toggle_in(edit @layered_ids, id) }

fn toggle_in(edit list: List<Int>, id: Int) {
  if list.has(id) { list.retain(other => other != id) } else { list.push(id) }
}
