// The loop that's open in the audition panel.
import ./results

var chosen_id: Int? = none
var suggested_id: Int? = none

// Only the id is kept, so the version always follows the song and the limits. The best result
// stands in until a loop is chosen, or while the chosen one is outside the limits.
pub live current = [@chosen_id, @suggested_id].filter_map(id => results.fit_of(try id)).first()
pub live current_id = @current?.pattern.id

pub fn choose(id: Int) { @chosen_id = id }

pub fn suggest(id: Int?) { @suggested_id = id }
