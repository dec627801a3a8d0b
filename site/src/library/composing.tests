import ../music/naming { note_name }

fn played(style: Style) -> Text {
  // This is Am and F in one bar, and C and G in the next.
  harmony = Harmony {
    scale: Scale { tonic: 9, mode: :minor },
    roots: [0, 5, 2, 6],
    steps_per_chord: 8,
  }

  var rng = random.new(0)
  compose(style, harmony, edit rng).map(note => note_name(note.pitch)).join(" ")
}

test "a held note is struck again on each new chord" {
  expect played(:anchor) == "A F C G"
  expect played(:wash) == "A C E F A C C E G G B D"
}

test "a walking line leads into the next bar's root from a step below" {
  expect played(:walk) == "A C C B C E D G"
}
