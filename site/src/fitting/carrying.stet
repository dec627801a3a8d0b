// Takes the picks along when the song moves to another key.
import ./searching { Picks }
import ./versions { Version, max_shift }
import ../music/patterns { Pattern }
import ../music/transposing { KeyStep }

// Returns the new chords' picks, given the old chords' and those that the new ones had already.
// A shift goes on counting past any limit, since +6 and −6 couldn't both come back from −5.
pub fn carry(picks: Picks, onto: Picks, step: KeyStep, library: [Frozen<Pattern>]) -> Picks {
  var carried = onto
  for id, pick in picks {
    is_drums = library.get(id)?.instrument == :drums
    carried[id] = if is_drums { pick } else { Version { ..pick, shift: pick.shift + step } }
  }

  carried
}

// The version that a saved pick stands for. One that has been carried further than any limit goes
// has the same notes in a nearer octave.
pub fn within_reach(pick: Version) -> Version {
  rest = pick.shift % 12
  shift = if rest > max_shift { rest - 12 } else if rest < -max_shift { rest + 12 } else { rest }
  Version { ..pick, shift }
}
