// Draws a version of a loop over the song's chords, bar by bar.
import ./roll_layout { Bar, Lane, Mark, StrongBeat, lanes_of, lay_out_bars, playhead_in }
import ../fitting/clashing { Verdict }
import ../fitting/fits { Fit }
import ../fitting/timing { beats_per_half, ticks_per_bar }
import ../music/charts { beats_per_bar }
import ../state/playback

const bars_per_line = 4

pub view PianoRoll(fit: Fit) {
  live lanes = lanes_of(fit.part, fit.brief.song.naming)
  live is_pitched = fit.part.instrument != :drums

  <figure
    class="roll"
    class.long={fit.part.bars > bars_per_line}
    class.drums={not @is_pitched}
    class.in-pieces={fit.version.is_recut}
  >
    <div class="bars" style.--across={min(fit.part.bars, bars_per_line)}>
      for bar in lay_out_bars(fit) {
        if bar.index % bars_per_line == 0 { <LaneLabels lanes={@lanes}/> }
        <BarCell bar={bar} bar_count={fit.part.bars} lanes={@lanes} is_pitched={@is_pitched}/>
      }
    </div>
    <figcaption>
      if @is_pitched {
        for verdict in [Verdict.in_chord, Verdict.tension, Verdict.clash] {
          <span class="is-{verdict.name}"><b>{symbol(verdict)}</b>" {verdict.label}"</span>
        }
        <span>"Gray notes are passing, and lit rows are the chord’s notes."</span>
        if fit.version.is_recut {
          <span>"Under the chords is the loop’s own bar that each piece came from."</span>
        }
      } else {
        "Drums have no pitch, so they can’t clash and are never shifted."
      }
    </figcaption>
  </figure>
}

// A verdict has a shape as well as a color, for those who can't tell red from green.
table symbol(verdict: Verdict) -> Str {
  :rest     => "–"
  :in_chord => "●"
  :tension  => "◆"
  :clash    => "✕"
}

fn percent(part: Int, whole: Int) -> F64 { 100.0 * F64(part) / F64(whole) }

view LaneLabels(lanes: [Lane]) {
  <div class="labels" aria-hidden="true">
    for lane in lanes key lane.pitch { <span>{lane.label}</span> }
  </div>
}

view BarCell(bar: Bar, bar_count: Int, lanes: [Lane], is_pitched: Bool) {
  live playhead = playhead_in(bar.index, bar_count, playback.tick)

  <div
    class="bar"
    class.playing={@playhead is not none}
    role="group"
    aria-label="Bar {bar.index + 1}"
  >
    <div class="names">
      for change in bar.changes key change.beat {
        <b style.width="{percent(change.beats, beats_per_bar)}%" title={change.chord.name}>
          {change.chord.name}
        </b>
      }
    </div>
    if not bar.sources.is_empty() {
      <div class="sources">
        for index, source in bar.sources key index {
          <span role="img" aria-label="From the loop’s bar {source}">"bar " <b>"{source}"</b></span>
        }
      </div>
    }
    <svg aria-hidden="true">
      if is_pitched { <ChordLanes bar={bar} lanes={lanes}/> }
      for beat in 1..beats_per_bar {
        <rect
          class="beat"
          class.strong={beat == beats_per_half}
          x="{percent(beat, beats_per_bar)}%"
          width="1"
          height="100%"
        />
      }
      for index, mark in bar.marks key index {
        <NoteMark
          mark={mark}
          lanes={lanes}
          is_sounding={@playhead is some(tick) and mark.start <= tick < mark.end}
        />
      }
      if @playhead is some(tick) {
        <rect class="playhead" x="{percent(tick, ticks_per_bar)}%" width="2" height="100%"/>
      }
    </svg>
    if is_pitched {
      <div class="verdicts">
        for beat in bar.strong_beats key beat.number { <BeatVerdict beat={beat}/> }
      </div>
    }
  </div>
}

view ChordLanes(bar: Bar, lanes: [Lane]) {
  for change in bar.changes key change.beat {
    for row, lane in lanes key row {
      if not change.chord.has(lane.pitch) { continue }
      <rect
        class="lane"
        x="{percent(change.beat % beats_per_bar, beats_per_bar)}%"
        y="{percent(row, lanes.size)}%"
        width="{percent(change.beats, beats_per_bar)}%"
        height="{percent(1, lanes.size)}%"
      />
    }
  }
}

view NoteMark(mark: Mark, lanes: [Lane], is_sounding: Bool) {
  row = lanes.find_where(lane => lane.pitch == mark.pitch) else panic("every note has a lane")

  <rect
    class="note is-{mark.verdict.name}"
    class.sounding={is_sounding}
    rx="2"
    x="{percent(mark.start, ticks_per_bar)}%"
    y="{percent(row, lanes.size)}%"
    width="{percent(mark.end - mark.start, ticks_per_bar)}%"
    height="{percent(1, lanes.size)}%"
  />
}

view BeatVerdict(beat: StrongBeat) {
  description = "Beat {beat.number}: {beat.notes} ({beat.verdict.label})"

  <span class="is-{beat.verdict.name}" role="img" aria-label={description} data-tip={description}>
    "{symbol(beat.verdict)} {beat.notes}"
  </span>
}
