// What an audition plays, which is some scored loops over the song's chords.
import ../fitting/arranging { Note, Part, ticks_per_bar, ticks_per_beat }
import ../fitting/fits { Fit }
import ../music/patterns { Instrument }
import ../music/pitches { in_octave_from }
import ../music/songs { Song, Tempo }

// Only `Mix.new` makes one, so there's no way to play a loop but as it was scored.
pub type Mix { pub readonly tempo: Tempo, pub readonly parts: List<Part> }

pub fn Mix.new(song: Song, fits: [Fit], has_chords: Bool = true) -> Mix {
  require fits.all(fit => fit.brief.song.value == song)
  claim every i in 0..fits.size {
    result.parts[i] == fits[i].part and result.tempo == fits[i].brief.song.tempo
  }

  claim result.parts.size == fits.size + (if has_chords { 1 } else { 0 })

  var parts = fits.map(fit => fit.part)
  if has_chords { parts.push(backing(song)) }
  Mix { tempo: song.tempo, parts }
}

// The chords are played softly around middle C, with their bass note just below. That leaves the
// bottom octaves to a bass line.
fn backing(song: Song) -> Part {
  var notes = List<Note>()
  for change in song.changes {
    (start, end) = (change.beat * ticks_per_beat, (change.beat + change.beats) * ticks_per_beat)
    notes.push(Note { start, end, pitch: in_octave_from(45, change.chord.bass), velocity: 44 })
    for tone in change.chord.tones {
      notes.push(Note { start, end, pitch: in_octave_from(57, tone), velocity: 64 })
    }
  }

  Part { instrument: :keys, bars: song.chart.bars(), notes }
}

// A note that's being played. `round` counts the times that its part has come round, which tells
// it from the same note the time before.
pub data Sounding { instrument: Instrument, note: Note, round: Int }

// Every part is a whole number of rounds of the chords, so they all stay in step with them.
pub fn Mix.sounding_at(self, tick: Size) -> List<Sounding> {
  claim every sounding: Sounding {
    result.has(sounding) == any part in @parts { plays(part, sounding, tick) }
  }

  @parts.flat_map(part => sounding_in(part, tick))
}

fn sounding_in(part: Part, tick: Size) -> List<Sounding> {
  claim every sounding: Sounding { result.has(sounding) == plays(part, sounding, tick) }

  length = part.bars * ticks_per_bar
  held = part.notes.filter(note => note.start <= tick % length < note.end)
  held.map(note => Sounding { instrument: part.instrument, note, round: tick / length })
}

spec fn plays(part: Part, sounding: Sounding, tick: Size) -> Bool {
  length = part.bars * ticks_per_bar
  sounding.instrument == part.instrument
    and part.notes.has(sounding.note)
    and sounding.round == tick / length
    and sounding.note.start <= tick % length < sounding.note.end
}
