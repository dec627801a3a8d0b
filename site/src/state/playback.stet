// Plays the open loop and any layers over the chords, and follows them as they change.
import browser
import sound
import widgets/toasts
import ./desk
import ./finalists
import ./fresh
import ./selection
import ../audio/mixing { Mix }
import ../audio/synthesis { Progress, Synth }

pub var is_playing = false
pub var has_chords = true

// This is none until the sound has begun.
pub var progress: Progress? = none
pub live tick = @progress?.tick

// A browser allows sound only after a click or a key press, so this is made at the first Play.
var context: AudioContext? = none

live loops = if selection.open_id is some(id) and fresh.fit_of(id) is some(fit) {
  [fit] + finalists.layers
} else {
  finalists.layers
}

tested claim @loops.all(fit => fit.brief == desk.brief)

live mix = Mix(desk.brief.song.value, @loops, has_chords: @has_chords)

pub fn play() {
  // From here on the loop counts as chosen, so that a change of filter doesn't swap what's heard.
  selection.settle()
  if @context is none and window.supports("AudioContext") { @context = AudioContext() }
  @is_playing = true
}

pub fn stop() {
  @is_playing = false
  @progress = none
}

pub fn toggle() {
  if @is_playing { stop() } else { play() }
}

pub fn is_auditioning(id: Int) -> Bool { @is_playing and selection.open_id == id }

pub fn toggle_loop(id: Int) {
  if is_auditioning(id) { return stop() }
  if fresh.fit_of(id) is none { return }
  selection.choose(id)
  play()
}

pub fn set_has_chords(is_on: Bool) { @has_chords = is_on }

// The audio thread asks for samples even before its node is connected. The song waits for that, or
// a busy page would lose the start of the first beat.
type Deck { synth: Synth, is_connected: Bool = false }

fn Deck.fill(edit self, edit samples: [F32]) {
  if @is_connected { @synth.fill(edit samples) }
}

// The synthesizer falls silent when this task stops.
task make_sound {
  run while @is_playing

  audio = @context else return give_up()
  await audio.resume() catch _ { return give_up() }
  await until not selection.settle.running
  (first, rate) = (@mix, audio.sample_rate)
  var (node, deck) = await sound.keep(audio, () => Deck { synth: Synth(first, rate) }, Deck.fill)
    else return give_up()
  node.connect(audio.destination)
  await deck.run((edit it) => { it.is_connected = true })

  var sent = first
  loop {
    if @mix != sent {
      next = @mix
      await deck.run((edit it) => it.synth.switch_to(next))
      sent = next
    }

    @progress = await deck.run((edit it) => it.synth.progress())
    _ = await Window.next_frame()
  }
}

fn give_up() {
  stop()
  toasts.show(
    "This browser won’t make sound here. It needs Web Audio, and an https address.",
    kind: :error,
  )
}
