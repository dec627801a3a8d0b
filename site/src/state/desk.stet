// The song and the limits, as the engineer has entered them.
import ../fitting/fits { Brief }
import ../fitting/versions { Limits }
import ../music/charts { Chart, parse_chart }
import ../music/songs { Song, Tempo, parse_tempo }

pub table Example | label: Str | tempo: Str | chords: Str {
  pop             | "Pop"      | "96"       | "Am F C G"
  soul            | "Soul"     | "72"       | "Ebmaj7 Cm7 | Fm7 Bb7"
  house           | "House"    | "124"      | "Fm7 Eb Dbmaj7 Eb"
  punk            | "Punk"     | "176"      | "D % A % Bm % G %"
  blues           | "Blues"    | "108"      | "E7 % % % A7 % E7 % B7 A7 E7 B7"
}

expect Example.all.all(it => parse_tempo(it.tempo) is not none and advice_on(it.chords) is none)

pub var tempo_text: Text = Example.pop.tempo
pub var chords_text: Text = Example.pop.chords

// While a field can't be read, the song keeps what that field last said.
pub var tempo: Tempo = parse_tempo(Example.pop.tempo) else panic("the example has a tempo")
pub var chart: Chart = parse_chart(Example.pop.chords) catch _ { panic("the example has chords") }
pub var limits = Limits { stretch: 8, shift: 3 }

pub live brief = Brief { song: Frozen.of(Song(@tempo, @chart)), limits: @limits }

pub live tempo_advice = if parse_tempo(@tempo_text) is none {
  some(songs.tempo_advice)
} else {
  none
}

pub live chords_advice = advice_on(@chords_text)

fn advice_on(text: Str) -> Text? {
  _ = parse_chart(text) catch mistake { return mistake.advice() }
  none
}

pub fn type_tempo(text: Str) {
  @tempo_text = text
  @tempo = parse_tempo(text) else return
}

pub fn type_chords(text: Str) {
  @chords_text = text
  @chart = parse_chart(text) catch _ { return }
}

pub fn load(example: Example) {
  type_tempo(example.tempo)
  type_chords(example.chords)
}

pub fn set_limits(changed: Limits) { @limits = changed }
