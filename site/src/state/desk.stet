// The song and the limits, as the engineer has entered them.
import json { Json }
import storage
import ../fitting/fits { Brief }
import ../fitting/versions { Limits }
import ../music/charts { Chart, parse_chart }
import ../music/songs { Song, Tempo, parse_tempo }

pub table Example | label: Str | tempo: Str | chords: Str {
  pop             | "Pop"      | "96"       | "Am F C G"
  soul            | "Soul"     | "72"       | "Ebmaj7 Cm7 | Fm7 Bb7"
  house           | "House"    | "124"      | "Fm7 Eb Dbmaj7 Eb"
  punk            | "Punk"     | "176"      | "D % A % Bm % G %"
  blues           | "Blues"    | "108"      | "E7 % % % A7 % E7 % B7 A7 E7 B7"
}

expect Example.all.all(it => parse_tempo(it.tempo) is not none and advice_on(it.chords) is none)

data Saved is Json { tempo: Text, chords: Text, limits: Limits }

const first_visit = Saved {
  tempo: Example.pop.tempo,
  chords: Example.pop.chords,
  limits: Limits { stretch: 8, shift: 3 },
}

// This is read only as the page opens, so that each tab can have a song of its own.
live saved = storage.slot("desk", first_visit)

fn opening() -> Saved {
  is_readable =
    parse_tempo(@saved.value.tempo) is not none and advice_on(@saved.value.chords) is none
  if is_readable { @saved.value } else { first_visit }
}

pub var tempo_text = opening().tempo
pub var chords_text = opening().chords
pub var limits = opening().limits

// While a field can't be read, the song keeps what that field last said.
pub var tempo: Tempo = parse_tempo(opening().tempo) else panic("`opening` checks the tempo")
var readable_chords = opening().chords

pub live chart: Chart = parse_chart(@readable_chords) catch _ { panic("these chords were checked") }
pub live brief = Brief { song: Frozen.of(Song(@tempo, @chart)), limits: @limits }

pub live tempo_advice = if parse_tempo(@tempo_text) is none {
  some(songs.tempo_advice)
} else {
  none
}

pub live chords_advice = advice_on(@chords_text)

fn advice_on(text: Str) -> Text? {
  _ = parse_chart(text) catch mistake { return mistake.advice() }
  none
}

pub fn type_tempo(text: Str) {
  @tempo_text = text
  @tempo = parse_tempo(text) else return
  save()
}

pub fn type_chords(text: Str) {
  @chords_text = text
  if advice_on(text) is not none { return }
  @readable_chords = text
  save()
}

pub fn load(example: Example) {
  type_tempo(example.tempo)
  type_chords(example.chords)
}

pub fn set_limits(changed: Limits) {
  @limits = changed
  save()
}

fn save() {
  @saved.set(Saved { tempo: songs.tempo_text(@tempo), chords: @readable_chords, limits: @limits })
}
