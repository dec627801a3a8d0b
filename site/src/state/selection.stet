// The loop that's open in the audition panel.
import ./results

var chosen_id: Int? = none

// The results that pass the filters, in the table's order.
var listed_ids: List<Int> = []

// Only the id is kept, so the version always follows the song and the limits. The top result
// stands in until a loop is chosen, or while the chosen one is outside the limits.
pub live current =
  [@chosen_id, @listed_ids.first()].filter_map(id => results.listed_fit(try id)).first()

pub live current_id = @current?.pattern.id

pub fn choose(id: Int) { @chosen_id = id }

// Makes the open loop the chosen one. The top result isn't known until the list has caught up, and
// its table has been drawn.
pub action settle() {
  restart if running

  if results.is_behind {
    await until not results.is_behind
    await next_draw()
  }

  if @current_id is some(id) { choose(id) }
}

pub fn set_listed(ids: List<Int>) { @listed_ids = ids }

// Moves up or down the table, or to its top if the open loop isn't in it.
pub fn step(rows: Int) {
  place = @listed_ids.find_where(id => @current_id == id)
  id = @listed_ids.get(place.map(index => index + rows) else 0) else return
  choose(id)
  Window.reveal_row("results", "{id}")
}
