// Moves the song to another key, and its picks with it.
import ./desk
import ./picks
import ../music/transposing { KeyStep, transpose }

pub live is_possible = desk.chords_field.reading is :accepted(_)

pub fn move(step: KeyStep) {
  :accepted(line) = desk.chords_field.reading else return
  moved = transpose(line, step)
  picks.carry(line.chart, moved.chart, step)
  desk.set_chords(moved)
}
