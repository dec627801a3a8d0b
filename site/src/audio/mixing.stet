// What an audition plays, which is some scored loops over the song's chords.
import ../fitting/arranging { Part }
import ../fitting/fits { Fit }
import ../fitting/timing { Note, ticks_per_bar, ticks_per_beat }
import ../music/charts { Change }
import ../music/chords { Chord }
import ../music/patterns { Instrument }
import ../music/pitches { PitchClass, class_of, in_octave_from }
import ../music/songs { Song, Tempo }

// Only `Mix.new` makes one, so there's no way to play a loop but as it was scored.
pub type Mix { pub readonly tempo: Tempo, pub readonly parts: List<Part> }
  // No part's note is taken for another's, so each gets a voice even where two parts are alike.
  claim every later in 0..@parts.size {
    every earlier in 0..later { are_told_apart(@parts[earlier], @parts[later]) }
  }

pub fn Mix.new(song: Song, fits: [Fit], has_chords: Bool = true) -> Mix {
  require fits.all(fit => fit.brief.song.value == song)
  require every later in 0..fits.size {
    every earlier in 0..later { fits[earlier].part.loop_id != fits[later].part.loop_id }
  }

  claim every i in 0..fits.size {
    result.parts[i] == fits[i].part and result.tempo == fits[i].brief.song.tempo
  }

  claim result.parts.size == fits.size + (if has_chords { 1 } else { 0 })
  claim result.tempo == song.tempo
  claim if has_chords { result.parts[fits.size] == backing(song) }

  // No loop drifts onto other chords than it was scored over, however long it plays.
  claim every part in result.parts { part.bars > 0 and part.bars % song.chart.bars() == 0 }

  var parts = fits.map(fit => fit.part)
  if has_chords { parts.push(backing(song)) }
  Mix { tempo: song.tempo, parts }
}

fn backing(song: Song) -> Part {
  claim result.loop_id is none and result.bars == song.chart.bars() and result.instrument != :drums

  // What's heard at each moment is all of the chord that loops are judged against, and no more.
  claim every tick in 0..result.bars * ticks_per_bar {
    every tone: PitchClass {
      sounds(result.notes, tone, tick) == is_in(song.chart.chord_on(tick / ticks_per_beat), tone)
    }
  }

  notes = song.changes.flat_map(change => voicing(change))
  Part { loop_id: none, instrument: :keys, bars: song.chart.bars(), notes }
}

// A chord is played softly around middle C, with its bass note just below. That leaves the bottom
// octaves to a bass line.
fn voicing(change: Change) -> List<Note> {
  claim every tick: Size {
    every tone: PitchClass {
      sounds(result, tone, tick)
        == (change.is_on(tick / ticks_per_beat) and is_in(change.chord, tone))
    }
  }

  (start, end) = (change.beat * ticks_per_beat, (change.beat + change.beats) * ticks_per_beat)
  bass = Note { start, end, pitch: in_octave_from(45, change.chord.bass), velocity: 44 }
  [bass] + change.chord.tones.map(tone => Note {
    start,
    end,
    pitch: in_octave_from(57, tone),
    velocity: 64,
  })
}

spec fn sounds(notes: [Note], tone: PitchClass, tick: Int) -> Bool {
  any note in notes {
    note.start <= tick < note.end and class_of(note.pitch) == tone
  }
}

spec fn is_in(chord: Chord, tone: PitchClass) -> Bool {
  chord.tones.has(tone) or chord.bass == tone
}

// A note that's being played. `loop_id` tells it from the same note in another part, and `round`,
// which counts the times that its part has come round, from the same note the time before.
pub data Sounding { loop_id: Int?, instrument: Instrument, note: Note, round: Int }

// Every part is a whole number of rounds of the chords, so they all stay in step with them.
pub fn Mix.sounding_at(self, tick: Size) -> List<Sounding> {
  claim every sounding: Sounding {
    result.has(sounding) == any part in @parts { plays(part, sounding, tick) }
  }

  @parts.flat_map(part => sounding_in(part, tick))
}

fn sounding_in(part: Part, tick: Size) -> List<Sounding> {
  claim every sounding: Sounding { result.has(sounding) == plays(part, sounding, tick) }

  length = part.bars * ticks_per_bar
  held = part.notes.filter(note => note.start <= tick % length < note.end)
  held.map(note => Sounding {
    loop_id: part.loop_id,
    instrument: part.instrument,
    note,
    round: tick / length,
  })
}

spec fn plays(part: Part, sounding: Sounding, tick: Size) -> Bool {
  length = part.bars * ticks_per_bar
  sounding.loop_id == part.loop_id
    and sounding.instrument == part.instrument
    and part.notes.has(sounding.note)
    and sounding.round == tick / length
    and sounding.note.start <= tick % length < sounding.note.end
}

spec fn are_told_apart(one: Part, other: Part) -> Bool {
  one.bars > 0 and other.bars > 0 and every tick: Size {
    every sounding: Sounding {
      not (plays(one, sounding, tick) and plays(other, sounding, tick))
    }
  }
}
