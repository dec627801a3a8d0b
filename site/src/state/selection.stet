// The loop that's open in the audition panel.
import ./last_search

var chosen_id: Int? = none

// The results that pass the filters, in the table's order.
var table_ids: List<Int> = []

// Only the id is kept, so the version always follows the song and the limits. The top result
// stands in until a loop is chosen, or while the chosen one is outside the limits. Like the rest of
// the last search, this may be out of date, so it's only for drawing.
pub live last_searched_fit =
  [@chosen_id, @table_ids.first()].filter_map(id => last_search.fit_of(try id)).first()

pub live open_id = @last_searched_fit?.pattern.id

pub fn choose(id: Int) { @chosen_id = id }

// Makes the open loop the chosen one. The top result isn't known until the list has caught up, and
// its table has been drawn.
pub action settle() {
  restart if running

  if last_search.is_out_of_date {
    await until not last_search.is_out_of_date
    await next_draw()
  }

  if @open_id is some(id) { choose(id) }
}

pub fn set_table_ids(ids: List<Int>) { @table_ids = ids }

// Moves up or down the table, or to its top if the open loop isn't in it.
pub fn step(rows: Int) {
  place = @table_ids.find_where(id => @open_id == id)
  id = @table_ids.get(place.map(index => index + rows) else 0) else return
  choose(id)
  Window.reveal_row("results", "{id}")
}
