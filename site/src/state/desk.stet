// The song and the limits, as the engineer has entered them.
import json { Json }
import storage
import ../fitting/fits { Brief }
import ../fitting/versions { Limits }
import ../music/charts { Chart, parse_chart }
import ../music/songs { Song, Tempo, parse_tempo }

pub table Example | label: Str | tempo: Str | chords: Str {
  pop             | "Pop"      | "96"       | "Am F C G"
  soul            | "Soul"     | "72"       | "Ebmaj7 Cm7 | Fm7 Bb7"
  house           | "House"    | "124"      | "Fm7 Eb Dbmaj7 Eb"
  punk            | "Punk"     | "176"      | "D % A % Bm % G %"
  blues           | "Blues"    | "108"      | "E7 % % % A7 % E7 % B7 A7 E7 B7"
}

expect Example.all.all(it => parse_tempo(it.tempo) is not none and advice_on(it.chords) is none)

// `tempo` and `chords` are the last that could be read when they were entered, and the fields may
// have been left otherwise.
data Saved is Json {
  tempo: Text,
  chords: Text,
  limits: Limits,
  typed_tempo: Text? = none,
  typed_chords: Text? = none,
}

const first_visit = Saved {
  tempo: Example.pop.tempo,
  chords: Example.pop.chords,
  limits: Limits { stretch: 8, shift: 3 },
}

// Each tab keeps a desk of its own, and a new tab starts from the one that was last changed.
live last_changed = storage.slot("desk", first_visit)
live own = storage.slot("tab-desk", first_visit, area: :session, shows_notice: false)

fn opening() -> Saved { @own.found else @last_changed.value }

task keep_opening_desk { @own.set(opening()) }

pub var tempo_text = opening().typed_tempo else opening().tempo
pub var chords_text = opening().typed_chords else opening().chords
pub var limits = opening().limits

// While a field can't be read, the song keeps what that field last said. What's saved may have been
// written by hand, or by a page that read chords differently.
pub var tempo: Tempo = parse_tempo(opening().tempo)
  else parse_tempo(first_visit.tempo)
  else panic("an example's tempo can be read")

var last_chords = opening().chords

// These are used while the last chords are a saved chart that's now refused.
pub live fallback_chords: Text? = advice_on(@last_chords).map(_ => first_visit.chords)

pub live chart: Chart = parse_chart(@fallback_chords else @last_chords) catch _ {
  panic("these chords were checked")
}

pub live brief = Brief { song: Frozen.of(Song(@tempo, @chart)), limits: @limits }

pub live tempo_advice = songs.advice_on_tempo(@tempo_text)
pub live chords_advice = advice_on(@chords_text)

fn advice_on(text: Str) -> Text? {
  _ = parse_chart(text) catch mistake { return mistake.advice() }
  none
}

pub fn type_tempo(text: Str) {
  @tempo_text = text
  @tempo = parse_tempo(text) else @tempo
  save()
}

pub fn type_chords(text: Str) {
  @chords_text = text
  if advice_on(text) is none { @last_chords = text }
  save()
}

pub fn shows_example() -> Bool {
  Example.all.any(it => it.tempo == @tempo_text and it.chords == @chords_text)
}

pub fn load(example: Example) {
  type_tempo(example.tempo)
  type_chords(example.chords)
}

pub fn set_limits(changed: Limits) {
  @limits = changed
  save()
}

pub fn allow_recut(is_on: Bool) { set_limits(Limits { ..@limits, allows_recut: is_on }) }

fn save() {
  saved = Saved {
    tempo: songs.tempo_text(@tempo),
    chords: @last_chords,
    limits: @limits,
    typed_tempo: @tempo_text,
    typed_chords: @chords_text,
  }

  @own.set(saved)
  @last_changed.set(saved)
}
