// The buttons that start and stop the sound.
import icons { Icon }
import ./switch { Switch }
import ../fitting/timing { ticks_per_beat }
import ../music/charts { beats_per_bar }
import ../music/patterns { Pattern }
import ../state/desk
import ../state/playback

pub view Transport() {
  live beat = (playback.tick else 0) / ticks_per_beat % desk.chart.beats.size

  <div class="transport">
    <button class="primary play" on.click={playback.toggle()}>
      <PlayIcon is_playing={playback.is_playing}/>
      if playback.is_playing { "Stop" } else { "Play" }
    </button>
    <div class="counter" class.running={playback.is_playing}>
      <span>"{@beat / beats_per_bar + 1}.{@beat % beats_per_bar + 1}"</span>
      <b>{desk.chart.chord_on(@beat).name}</b>
      <PitchMeter/>
    </div>
    <Switch
      label="With chords"
      is_on={playback.has_chords}
      on.flip={playback.set_has_chords(value)}
    />
  </div>
}

// Lights a lamp for each pitch that the synthesizer says it's playing, from low to high.
view PitchMeter() {
  live sounding = playback.progress?.sounding else []
  naming = desk.brief.song.naming

  <div class="meter" aria-hidden="true">
    for index, voice in @sounding key index {
      <i style.left="{F64(voice.note.pitch - 20) * 1.25}%">
        {naming.with_octave(voice.note.pitch)}
      </i>
    }
  </div>
}

pub view AuditionButton(pattern: Pattern) {
  live is_playing = playback.is_auditioning(pattern.id)

  <button
    class="icon small round"
    aria-label="Audition {pattern.name}"
    aria-pressed={@is_playing}
    on.click={playback.toggle_loop(pattern.id)}
  >
    <PlayIcon is_playing={@is_playing}/>
  </button>
}

view PlayIcon(is_playing: Bool) {
  <Icon class="solid" name={if is_playing { icons.square } else { icons.play }}/>
}
