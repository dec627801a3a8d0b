// A loop browser that ranks loops by how well they fit a song's chords and tempo.
import icons { Icon }
import widgets/toasts
import widgets/tooltips
import ./views/audition_panel { AuditionPanel }
import ./views/finalist_tray { FinalistTray }
import ./views/loop_browser { LoopBrowser }
import ./views/song_form { SongForm }
import ./views/transport { Transport }

view Page() {
  <div class="app dark">
    <header class="desk">
      <h1>
        <Icon name={icons.audio_waveform}/><span>"Loops " <small>"for This Song"</small></span>
      </h1>
      <SongForm/>
    </header>
    <main>
      <LoopBrowser/>
      <AuditionPanel/>
    </main>
    <footer class="dock">
      <Transport/>
      <FinalistTray/>
    </footer>
    <toasts.ToastList/>
    <tooltips.Tooltips/>
  </div>
}
