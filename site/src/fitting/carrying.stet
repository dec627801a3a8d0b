// Takes the picks along when the song moves to another key.
import ./searching { Picks }
import ./versions { Version, max_shift }
import ../music/patterns { Pattern }
import ../music/transposing { KeyStep }

// Returns the new chords' picks, given the old chords' and those that the new ones had already.
// A shift goes on counting past any limit, since +6 and −6 couldn't both come back from −5.
pub fn carry(picks: Picks, onto: Picks, step: KeyStep, library: [Frozen<Pattern>]) -> Picks {
  claim every id, pick in picks {
    is_drums = 0 <= id < library.size and library[id].instrument == :drums
    result.get(id) is some(moved)
      and moved.feel == pick.feel
      and moved.is_recut == pick.is_recut
      and moved.shift == pick.shift + (if is_drums { 0 } else { step })
  }

  claim every id: Int { picks.has(id) or result.get(id) == onto.get(id) }

  var carried = onto
  for id, pick in picks {
    is_drums = library.get(id)?.instrument == :drums
    carried[id] = if is_drums { pick } else { Version { ..pick, shift: pick.shift + step } }
  }

  carried
}

// A step there and back loses no pick, whatever either set of chords had.
pub proof fn picks_come_back(
  picks: Picks,
  there: Picks,
  back: Picks,
  step: KeyStep,
  library: [Frozen<Pattern>],
) {
  claim every id, pick in picks {
    carry(carry(picks, there, step, library), back, -step, library).get(id) == pick
  }
}

// The version that a saved pick stands for. One that has been carried further than any limit goes
// has the same notes in a nearer octave.
pub fn within_reach(pick: Version) -> Version {
  claim result.feel == pick.feel and result.is_recut == pick.is_recut
  claim -6 <= result.shift <= 6 and (result.shift - pick.shift) % 12 == 0
  claim if -6 <= pick.shift <= 6 { result == pick }

  rest = pick.shift % 12
  shift = if rest > max_shift { rest - 12 } else if rest < -max_shift { rest + 12 } else { rest }
  Version { ..pick, shift }
}
