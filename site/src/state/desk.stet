// The song and the limits, as the engineer has entered them.
import json { Json }
import storage
import ./form_fields { Field, Reading }
import ../fitting/fits { Brief }
import ../fitting/versions { Limits }
import ../music/charts { Chart, ChordLine }
import ../music/songs { Song, Tempo, format_tempo, parse_tempo }

pub table Example | label: Str | tempo: Str | chords: Str {
  pop             | "Pop"      | "96"       | "Am F C G"
  soul            | "Soul"     | "72"       | "Ebmaj7 Cm7 | Fm7 Bb7"
  house           | "House"    | "124"      | "Fm7 Eb Dbmaj7 Eb"
  punk            | "Punk"     | "176"      | "D % A % Bm % G %"
  blues           | "Blues"    | "108"      | "E7 % % % A7 % E7 % B7 A7 E7 B7"
}

expect Example.all.all(it => read_tempo(it.tempo) is :accepted(_))
expect Example.all.all(it => read_chords(it.chords) is :accepted(_))

// `tempo` and `chords` are the last that could be read when they were entered, and the fields may
// have been left otherwise.
data Saved is Json {
  tempo: Text,
  chords: Text,
  limits: Limits,
  typed_tempo: Text? = none,
  typed_chords: Text? = none,
}

const first_visit = Saved {
  tempo: Example.pop.tempo,
  chords: Example.pop.chords,
  limits: Limits { stretch: 8, shift: 3 },
}

// Each tab keeps a desk of its own, and a new tab starts from the one that was last changed.
live last_changed = storage.slot("desk", first_visit)
live own = storage.slot("tab-desk", first_visit, area: :session, shows_notice: false)

fn opening() -> Saved { @own.found else @last_changed.value }

task keep_opening_desk { @own.set(opening()) }

pub var tempo_field: Field<Tempo> = form_fields.restore(
  opening().typed_tempo else opening().tempo,
  opening().tempo,
  first_visit.tempo,
  read_tempo,
)

pub var chords_field: Field<ChordLine> = form_fields.restore(
  opening().typed_chords else opening().chords,
  opening().chords,
  first_visit.chords,
  read_chords,
)

pub var limits = opening().limits

pub live tempo: Tempo = @tempo_field.in_use
pub live chart: Chart = @chords_field.in_use.chart
pub live brief = Brief { song: Frozen.of(Song(@tempo, @chart)), limits: @limits }

fn read_tempo(text: Str) -> Reading<Tempo> {
  :accepted(parse_tempo(text) catch mistake { return :refused(mistake.advice()) })
}

fn read_chords(text: Str) -> Reading<ChordLine> {
  :accepted(ChordLine(text) catch mistake { return :refused(mistake.advice()) })
}

pub fn type_tempo(text: Str) {
  @tempo_field.enter(text, read_tempo(text))
  save()
}

pub fn type_chords(text: Str) {
  @chords_field.enter(text, read_chords(text))
  save()
}

pub fn set_chords(line: ChordLine) {
  @chords_field.enter(line.text, :accepted(line))
  save()
}

pub fn shows_example() -> Bool {
  Example.all.any(it => it.tempo == @tempo_field.text and it.chords == @chords_field.text)
}

pub fn load(example: Example) {
  type_tempo(example.tempo)
  type_chords(example.chords)
}

pub fn set_limits(changed: Limits) {
  @limits = changed
  save()
}

pub fn allow_recut(is_on: Bool) { set_limits(Limits { ..@limits, allows_recut: is_on }) }

fn save() {
  // Chords that were refused on opening stay saved, so that the hint still says so after a reload.
  saved = Saved {
    tempo: format_tempo(@tempo_field.in_use),
    chords: @chords_field.refused_save else @chords_field.in_use.text,
    limits: @limits,
    typed_tempo: @tempo_field.text,
    typed_chords: @chords_field.text,
  }

  @own.set(saved)
  @last_changed.set(saved)
}
