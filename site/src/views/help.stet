// The keyboard's commands, and the dialog that explains them and the page.
import widgets/dialog
import widgets/shortcuts { Command }

pub type Shortcut =
  | play
  | next
  | previous
  | star
  | versions
  | chords
  | key_down
  | key_up
  | finalist(Int)
  | help

const listed: List<Command<Shortcut>> = [
  Command { id: :play, label: "Play or stop", keys: "space" },
  Command { id: :next, label: "Next result", keys: "j" },
  Command { id: :previous, label: "Previous result", keys: "k" },
  Command { id: :star, label: "Star the open loop", keys: "s" },
  Command { id: :versions, label: "Go to the open version in the grid", keys: "v" },
  Command { id: :chords, label: "Turn the chords on or off", keys: "c" },
  Command { id: :key_down, label: "Move the song a semitone down", keys: "d" },
  Command { id: :key_up, label: "Move the song a semitone up", keys: "u" },
  Command { id: :finalist(1), label: "Hear the first finalist, and so on up to 9", keys: "1" },
  Command { id: :help, label: "Show this help", keys: "?" },
]

pub const commands = listed + List.filled_by(8, i => Command {
  id: Shortcut.finalist(i + 2),
  label: "Hear finalist {i + 2}",
  keys: "{i + 2}",
})

pub view Help(on.close) {
  <dialog.Dialog aria-label="How it works" class="help" on.close={on.close()}>
    <h2>"How it works"</h2>
    <p>
      "Enter your song’s tempo and chords. Every loop is then tried in half, normal and double time, "
      "at each pitch that your limits allow. You see and hear its version that clashes least often, "
      "until you star the loop or choose a version. That’s then your pick for these chords."
    </p>
    <h3>"Clashes"</h3>
    <p>
      "Beats one and three are strong. One clashes if a note on it is outside the chord and a semitone "
      "from one of the chord’s notes. Other outside notes are only tension, unless they’re in the bass."
    </p>
    <p>
      "If no note sounds on a strong beat, whatever is struck first before the next one stands in for "
      "it, and is judged against the chord that’s playing then. With nothing to stand in, it’s a rest."
    </p>
    <h3>"Recutting"</h3>
    <p>
      "Allow recutting, and each pitched loop is also tried with its bars in another order. The song is "
      "cut at its own bar lines, at the loop’s, and on a third beat where the chord changes. Each piece "
      "comes from the same place in whichever of the loop’s bars suits it best, so the groove stays. "
      "The roll shows which bar that was."
    </p>
    <p>
      "A recut costs 3 points of fit, and drums are never recut. While the switch is off, a recut that "
      "you picked gives way to the best version as written."
    </p>
    <h3>"Writing chords"</h3>
    <p>
      <code>"Am F C/E G7"</code>
      " gives each chord a bar. With bar lines, as in "
      <code>"Am | F G | C / / E7 | %"</code>
      ", chords share their bar, a slash holds the last chord, and % repeats a bar."
    </p>
    <h3>"Moving to another key"</h3>
    <p>
      "Key down and Key up move every chord by a semitone, even during play. Your picks go with the "
      "song, and replace any that those loops had for the new chords. The old chords keep theirs, and "
      "typing chords by hand carries nothing over."
    </p>
    <p>
      "A pick that’s carried past the pitch limit gives way to the best version until it’s allowed "
      "again. Past six semitones it changes octave. Drums are never shifted."
    </p>
    <h3>"Keys"</h3>
    <shortcuts.Sheet commands={listed}/>
    <footer><button on.click={on.close()}>"Close"</button></footer>
  </dialog.Dialog>
}
