// Small songs and loops, for tests whose answers are worked out by hand.
import ./fits { Brief }
import ./versions { Limits, ShiftLimit, StretchLimit }
import ../music/charts
import ../music/patterns { Instrument, Pattern, WrittenNote }
import ../music/songs { Song, Tempo }

pub fn song_of(chords: Str, tempo: Tempo = 100) -> Song { Song(tempo, charts.parse_chart(chords)) }

// A loop whose notes follow each other, and each last for `steps` sixteenths.
pub fn line_of(
  pitches: [Int],
  steps: Int = 8,
  instrument: Instrument = :bass,
  tempo: Int = 100,
) -> Pattern {
  Pattern {
    id: 0,
    name: "Sample",
    instrument,
    tempo,
    scale: none,
    bars: (pitches.size * steps).ceil_div(16),
    notes: List.filled_by(pitches.size, i => WrittenNote {
      step: i * steps,
      steps,
      pitch: pitches[i],
    }),
  }
}

pub fn brief_for(
  chords: Str,
  tempo: Tempo = 100,
  stretch: StretchLimit = 10,
  shift: ShiftLimit = 6,
  allows_recut: Bool = false,
) -> Brief {
  limits = Limits { stretch, shift, allows_recut }
  Brief { song: Frozen.of(song_of(chords, tempo: tempo)), limits }
}
