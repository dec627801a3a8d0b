// A loop browser that ranks loops by how well they fit a song's chords and tempo.
import icons { Icon }
import widgets/dialog
import widgets/shortcuts
import widgets/toasts
import widgets/tooltips
import ./state/desk
import ./state/finalists
import ./state/key_change
import ./state/last_search
import ./state/playback
import ./state/selection
import ./views/audition_panel { AuditionPanel }
import ./views/finalist_tray { FinalistTray }
import ./views/help { Help, Shortcut, commands }
import ./views/loop_browser { LoopBrowser }
import ./views/song_form { SongForm }
import ./views/transport { Transport }
import ./views/version_grid { focus_open_version }

// An example never takes the place of the engineer's own song unless he has said that it may.
claim before desk.load(_) {
  desk.shows_example() returned true or dialog.confirm returned true
}

var shows_help = false
var listener = shortcuts.Listener()

fn run(shortcut: Shortcut) {
  match shortcut {
    :play => playback.toggle()
    :next => selection.step(1)
    :previous => selection.step(-1)
    :star => finalists.toggle(selection.open_id else return)
    :versions => focus_open_version()
    :chords => playback.set_has_chords(not playback.has_chords)
    :key_down => key_change.move(-1)
    :key_up => key_change.move(1)
    :finalist(number) => playback.toggle_loop(finalists.ids.get(number - 1) else return)
    :help => @shows_help = true
  }
}

fn press(key: KeyEvent) {
  shortcut = @listener.press(key, commands) else return

  // A key that's held down walks through the results, but mustn't flick a switch on and off.
  if not key.repeat or shortcut is :next | :previous { run(shortcut) }
}

view Page() {
  <div class="app dark" class.behind={last_search.is_out_of_date} on.keydown={press(event)}>
    <header class="desk">
      <h1>
        <Icon name={icons.audio_waveform}/><span>"Loops " <small>"for This Song"</small></span>
      </h1>
      <SongForm/>
      <button
        class="ghost icon"
        aria-label="Help"
        data-tip="How it works"
        on.click={@shows_help = true}
      >
        <Icon name={icons.circle_question_mark}/>
      </button>
    </header>
    <main>
      <LoopBrowser/>
      <AuditionPanel/>
    </main>
    <footer class="dock">
      <Transport/>
      <FinalistTray/>
    </footer>
    if @shows_help { <Help on.close={@shows_help = false}/> }
    <dialog.ConfirmDialog/>
    <toasts.ToastList/>
    <tooltips.Tooltips/>
  </div>
}
