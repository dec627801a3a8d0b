// Composes a drum loop from a groove.
import random { Rng }
import ./styles { Groove }
import ../music/patterns { Drum, WrittenNote, steps_per_bar }

pub const drum_bars = 2

pub fn compose_drums(groove: Groove, edit rng: Rng) -> List<WrittenNote> {
  rows = [(Drum.kick, groove.kick), (Drum.snare, groove.snare), (Drum.hat, groove.hat)]
  var notes = List<WrittenNote>()
  for step in 0..drum_bars * steps_per_bar {
    for (drum, figure) in rows {
      sign = figure[step % steps_per_bar]
      if sign == '.' or (sign == '?' and rng.chance(0.5)) { continue }
      notes.push(WrittenNote {
        step,
        steps: 1,
        pitch: if sign == 'o' { Drum.open_hat.pitch } else { drum.pitch },
        velocity: if sign == 'X' { 112 } else { 64 },
      })
    }
  }

  notes
}
