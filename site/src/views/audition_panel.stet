// Everything about the loop that's open.
import browser
import icons { Icon }
import ./finalist_tray { StarButton }
import ./piano_roll { PianoRoll }
import ./score_sheet { ScoreSheet }
import ./version_grid { VersionGrid }
import ./wording { origin_text, version_text }
import ../audio/midi
import ../fitting/fits { Fit }
import ../music/songs { format_tempo }
import ../state/fresh
import ../state/selection

pub view AuditionPanel() {
  <section class="audition" aria-label="Audition">
    if selection.last_searched_fit is some(fit) {
      <Heading fit={fit}/>
      <PianoRoll fit={fit}/>
      <VersionGrid fit={fit}/>
      <ScoreSheet fit={fit}/>
    } else {
      <p class="empty">"Once there’s a result, it’s drawn here over your chords."</p>
    }
  </section>
}

view Heading(fit: Fit) {
  <header>
    <Dial points={fit.score.points()} is_clean={fit.score.clashes == 0}/>
    <hgroup>
      <h2>{fit.pattern.name}</h2>
      <p>"{origin_text(fit)} → " <b>{version_text(fit)}</b></p>
    </hgroup>
    <StarButton pattern={fit.pattern.value} label="Star this loop"/>
    <button class="small" aria-label="Download MIDI" on.click={download(fit.pattern.id)}>
      <Icon name={icons.download}/>"MIDI"
    </button>
  </header>
}

fn download(id: Int) {
  fit = fresh.fit_of(id) else return
  tempo = format_tempo(fit.brief.song.tempo)
  kind = if fit.version.is_recut { ", recut" } else { "" }
  name = "{fit.pattern.name}, {tempo} BPM, {fit.version.shift} st{kind}.mid"
  Files.download(File([Uint8Array(midi.encode(fit))], name, type: "audio/midi"))
}

view Dial(points: Int, is_clean: Bool) {
  <svg
    class="dial"
    class.clean={is_clean}
    viewBox="0 0 40 40"
    role="img"
    aria-label="Fit: {points} out of 100"
  >
    <circle cx="20" cy="20" r="18"/>
    <circle class="arc" cx="20" cy="20" r="18" pathLength="100" stroke-dasharray="{points} 100"/>
    <text x="20" y="25">"{points}"</text>
  </svg>
}
