// The strip along the top, where the song and the limits are entered.
import browser
import icons { Icon }
import widgets/dialog
import ./switch { Switch }
import ../fitting/versions { Limits, max_shift, max_stretch }
import ../music/charts { join_lines }
import ../music/songs { format_tempo }
import ../music/tapping { Tapper }
import ../state/desk { Example }
import ../state/key_change
import ../state/playback

pub view SongForm() {
  <section class="song" aria-label="Your song">
    <TempoField/>
    <ChordsField/>
    <LimitSliders/>
    <RecutSwitch/>
  </section>
}

view TempoField() {
  var tapper = Tapper()

  // A busy page gets to a click late, so the clock would be wrong by then.
  fn tap(click: PointerEvent) {
    time = Duration.from_ms(click.time_stamp.round().to_int() else panic("a click has a time"))
    if @tapper.tap(time) is some(tempo) { desk.type_tempo(format_tempo(tempo)) }
  }

  field = desk.tempo_field

  <div class="control tempo">
    <div class="caption">
      <label for="tempo">"Tempo"</label>
      <button class="link" data-tip="Click in time with the song" on.click={tap(event)}>
        "Tap it in"
      </button>
    </div>
    <input
      id="tempo"
      class="readout"
      inputmode="decimal"
      autocomplete="off"
      aria-describedby="tempo-hint"
      aria-invalid={field.advice() is not none}
      value={field.text}
      on.input={desk.type_tempo(value)}
    />
    <small id="tempo-hint" aria-live="polite" class.danger={field.advice() is not none}>
      if field.advice() is some(advice) {
        "{advice} Still using {format_tempo(field.in_use)}."
      } else {
        "BPM, in 4/4"
      }
    </small>
  </div>
}

action try_example(example: Example) {
  skip if running

  if desk.shows_example()
      or await dialog.confirm(
        "Replace your song with the {example.label} example?",
        detail: "The tempo and chords that you entered won’t be kept.",
        accept: "Replace it",
        decline: "Keep my song",
        is_destructive: true,
      ) {
    desk.load(example)
  }
}

// The field would turn a line break that's pasted or dropped into a space, which is right only in a
// chart without bar lines.
fn keep_line_breaks(event: TextEvent) {
  joined = join_lines(event.text)
  if joined == event.text { return }
  (from, to) = event.selection else return
  typed = desk.chords_field.text
  chart = "{typed[..from]}{event.text}{typed[to..]}"
  if not chart.has('|') { return }

  // The browser makes the edit, so that it places the caret and can undo it.
  event.prevent_default()
  _ = document.exec_command(:insert_text, joined)
}

view ChordsField() {
  (field, song) = (desk.chords_field, desk.brief.song)
  in_use: Str = if field.refused_save is none { "the last chords" } else { field.in_use.text }

  <div class="control chords">
    <div class="caption">
      <label for="chords">"Chords"</label>
      <div class="examples" role="group" aria-label="Example songs">
        "Try"
        for example in Example.all {
          <button class="link" on.click={try_example(example)}>{example.label}</button>
        }
      </div>
    </div>
    <input
      id="chords"
      class="readout"
      autocomplete="off"
      autocapitalize="off"
      spellcheck="false"
      aria-describedby="chords-hint"
      aria-invalid={field.advice() is not none}
      value={field.text}
      on.input={desk.type_chords(value)}
      on.paste={keep_line_breaks(event)}
      on.beforeinput={keep_line_breaks(event)}
      on.keydown.enter={if desk.chords_field.advice() is none { playback.play() }}
    />
    <KeyButtons/>
    <small id="chords-hint" aria-live="polite" class.danger={field.advice() is not none}>
      if field.advice() is some(advice) {
        "{advice} Still using {in_use}."
      } else {
        <b>
          "{song.chart.bars().with_noun("bar", "bars")}, likely in {song.naming.of_key(song.scale)}."
        </b>
        " To split bars, use bar lines: " <span>"Am | F G | C"</span>
      }
    </small>
  </div>
}

view KeyButtons() {
  <div class="key-steps">
    <button disabled={not key_change.is_possible} on.click={key_change.move(-1)}>
      <Icon name={icons.arrow_down}/>"Key down"
    </button>
    <button disabled={not key_change.is_possible} on.click={key_change.move(1)}>
      <Icon name={icons.arrow_up}/>"Key up"
    </button>
  </div>
}

view LimitSliders() {
  limits = desk.limits

  <div class="control">
    <div class="caption">
      <label for="stretch">"Stretch limit"</label>
      <output for="stretch">"±{limits.stretch}%"</output>
    </div>
    <input
      id="stretch"
      type="range"
      min="0"
      max={max_stretch}
      value={limits.stretch}
      on.input={desk.set_limits(Limits { ..desk.limits, stretch: value })}
    />
    <small>"Half and double time are free"</small>
  </div>
  <div class="control">
    <div class="caption">
      <label for="shift">"Pitch limit"</label>
      <output for="shift">"±{limits.shift} st"</output>
    </div>
    <input
      id="shift"
      type="range"
      min="0"
      max={max_shift}
      value={limits.shift}
      on.input={desk.set_limits(Limits { ..desk.limits, shift: value })}
    />
    <small>"Six semitones reach any key"</small>
  </div>
}

view RecutSwitch() {
  <div class="control recutting">
    <Switch
      label="Allow recutting"
      is_on={desk.limits.allows_recut}
      on.flip={desk.allow_recut(value)}
    />
    <small>"Reorders a loop’s bars"</small>
  </div>
}
