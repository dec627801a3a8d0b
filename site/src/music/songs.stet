// The song on the desk, which is a tempo and a chart.
import ./charts { Change, Chart, covers }
import ./naming { Naming }
import ./scales { Scale }

pub type Bpm = Decimal(2)
pub type Tempo = Bpm where 30 <= it <= 300

pub type TempoError = too_fine | out_of_range

pub table TempoError.advice(self) -> Text {
  :too_fine     => "Use at most two decimals."
  :out_of_range => "Enter a tempo from 30 to 300."
}

pub fn parse_tempo(text: Str) -> Tempo {
  plain = text.trim().replace(",", ".")
  if Bpm.read(plain) is some(bpm) and Tempo.of(bpm) is some(tempo) { return tempo }
  if plain.to_float() is some(number) and 30.0 <= number <= 300.0 { fail TempoError.too_fine }
  fail TempoError.out_of_range
}

// Writes a tempo with no more decimals than it needs.
pub fn format_tempo(tempo: Tempo) -> Text {
  text = "{tempo}"
  text.strip_suffix(".00") else text.strip_suffix("0") else text
}

// `changes`, `scale` and `naming` follow from the chart. They're kept, since every version's score
// or row reads them.
pub type Song {
  pub readonly tempo: Tempo,
  pub readonly chart: Chart,
  pub readonly changes: List<Change>,
  pub readonly scale: Scale,
  pub readonly naming: Naming,
}
  claim covers(@changes, @chart, @chart.beats.size)

pub fn Song.new(tempo: Tempo, chart: Chart) -> Song {
  claim result.tempo == tempo and result.chart == chart

  scale = scales.likely_scale(chart)
  Song { tempo, chart, changes: chart.changes(chart.bars()), scale, naming: Naming(chart, scale) }
}
