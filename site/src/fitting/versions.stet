// The ways in which a loop can be bent to suit a song, and which of them the limits allow.
import json { Json }
import ../music/patterns { Pattern }
import ../music/songs { Tempo }

// In half time, each beat of the loop lasts for two of the song's. A tick is an eighth of the
// song's beat, so that a sixteenth note is a whole number of them even in double time.
pub table Feel | label: Str    | ticks_per_step: Int {
  half         | "Half time"   | 4
  normal       | "Normal"      | 2
  double       | "Double time" | 1
}

// `shift` is in semitones. A version that isn't recut has the loop's bars as they were written.
pub data Version is Json { feel: Feel, shift: Int, is_recut: Bool = false }

pub const max_stretch = 50

// Six semitones either way reach every key.
pub const max_shift = 6

pub const shifts = List.filled_by(2 * max_shift + 1, i => i - max_shift)

// Those that are as written come first.
pub fn every_version() -> List<Version> {
  claim every version: Version {
    if version.shift.abs() <= max_shift { result.has(version) }
  }

  claim every later in 0..result.size {
    every earlier in 0..later { result[later].is_recut or not result[earlier].is_recut }
  }

  as_written = Feel.all.flat_map(feel => shifts.map(shift => Version { feel, shift }))
  as_written + as_written.map(version => Version { ..version, is_recut: true })
}

pub type StretchLimit = Int where 0 <= it <= max_stretch
pub type ShiftLimit = Int where 0 <= it <= max_shift

// `stretch` is how many percent faster or slower a loop may be played.
pub data Limits is Json { stretch: StretchLimit, shift: ShiftLimit, allows_recut: Bool = false }

pub fn Limits.allow(self, pattern: Pattern, tempo: Tempo, version: Version) -> Bool {
  claim result == keeps_to(self, pattern, tempo, version)

  shift_limit = if pattern.instrument == :drums { 0 } else { @shift }
  natural = natural_tempo(pattern, version.feel)
  (not version.is_recut or (@allows_recut and pattern.instrument != :drums))
    and -shift_limit <= version.shift <= shift_limit
    and (tempo.units - natural).abs() * 100 <= @stretch * natural
}

// SPEC.md's rule about the limits, which is written apart from the code that keeps it.
pub spec fn keeps_to(limits: Limits, pattern: Pattern, tempo: Tempo, version: Version) -> Bool {
  // These are in hundredths of a beat a minute, as `tempo.units` is.
  slowest = pattern.tempo * (100 - limits.stretch)
  fastest = pattern.tempo * (100 + limits.stretch)
  is_within_stretch = match version.feel {
    :half => 2 * slowest <= tempo.units <= 2 * fastest
    :normal => slowest <= tempo.units <= fastest
    :double => slowest <= 2 * tempo.units <= fastest
  }

  is_within_stretch
    and -limits.shift <= version.shift <= limits.shift
    and (pattern.instrument != :drums or version.shift == 0)
    and (if version.is_recut { limits.allows_recut and pattern.instrument != :drums } else { true })
}

// The song tempo at which the loop would need no stretching, in hundredths of a beat a minute.
fn natural_tempo(pattern: Pattern, feel: Feel) -> Int { pattern.tempo * 50 * feel.ticks_per_step }

// How much faster than it was written the loop is played, to the nearest tenth of a percent.
pub fn stretch_in_tenths(pattern: Pattern, tempo: Tempo, feel: Feel) -> Int {
  natural = natural_tempo(pattern, feel)
  (tempo.units * 1000 + natural / 2) / natural - 1000
}
