// A loop as it's kept in the library. The code calls it a pattern, since `loop` is a keyword.
import ./scales { Scale }

// Loops are written on a grid of sixteenth notes.
pub const steps_per_bar = 16

pub table Instrument | label: Str {
  bass               | "Bass"
  keys               | "Keys"
  guitar             | "Guitar"
  lead               | "Lead"
  pad                | "Pad"
  drums              | "Drums"
}

// In a drum loop, a pitch chooses the drum, as it does in General MIDI.
pub table Drum | pitch: Int | label: Str {
  kick         | 36         | "Kick"
  snare        | 38         | "Snare"
  hat          | 42         | "Hat"
  open_hat     | 46         | "Open"
}

pub fn drum_at(pitch: Int) -> Drum? { Drum.all.first_where(drum => drum.pitch == pitch) }

pub type Velocity = Int where 1 <= it <= 127

pub data WrittenNote { step: Int, steps: Int, pitch: Int, velocity: Velocity = 100 }
  where step >= 0 and steps > 0

// `tempo` is in whole beats a minute, and a drum loop has no `scale`.
pub data Pattern {
  id: Int,
  name: Text,
  instrument: Instrument,
  tempo: Int,
  scale: Scale?,
  bars: Int,
  notes: List<WrittenNote>,
}
  where tempo > 0 and bars > 0 and notes.size > 0,
    every note in notes { note.step + note.steps <= bars * steps_per_bar },
    every i in 1..notes.size { notes[i - 1].step <= notes[i].step }
