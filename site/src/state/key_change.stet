// Moves the song to another key, and its picks with it.
import ./desk
import ./picks
import ../music/charts { parse_chart }
import ../music/transposing { KeyStep, transpose }

pub live is_possible = desk.chords_advice is none

pub fn move(step: KeyStep) {
  if not @is_possible { return }
  move_chords(step) catch _ { panic("these chords were checked") }
}

fn move_chords(step: KeyStep) {
  moved = transpose(desk.chords_text, step)
  picks.carry(parse_chart(desk.chords_text), parse_chart(moved), step)
  desk.type_chords(moved)
}
