import test_tabs { css, open_tab }
import ../audio/midi { pitches_in }
import ../page_steps { heard, likely_key, open_and_star, open_figures, open_row, paste_chords }

with test_tabs

test "the buttons move the chords in their field, and the song follows" {
  set_time_limit(120s)
  tab = open_tab("/")
  for (button, chords) in [
    ("Key up", "Bbm Gb Db Ab"),
    ("Key up", "Bm G D A"),
    ("Key down", "Bbm Gb Db Ab"),
    ("Key down", "Am F C G"),
    ("Key down", "G#m E B F#"),
    ("Key down", "Gm Eb Bb F"),
  ] {
    tab.click(button)
    expect tab.value("Chords") == chords
    expect tab.texts(css(".roll .names b"))[..4].join(" ") == chords
  }
}

test "a pick goes with the key and is saved, and the old chords keep theirs" {
  set_time_limit(120s)
  tab = open_tab("/")
  open_and_star(tab, "Gravel Octaves")
  expect open_figures(tab) == "76, No clashes, 0 st, your pick"
  tab.click("Key up")
  expect open_figures(tab) == "75, No clashes, +1 st, your pick"
  tab.reload()
  tab.click("Gravel Octaves")
  expect tab.value("Chords") == "Bbm Gb Db Ab"
  expect open_figures(tab) == "75, No clashes, +1 st, your pick"
  tab.click("Back to the best")
  expect open_figures(tab) == "88, No clashes, −3 st"
  tab.type("Chords", "Am F C G")
  expect open_figures(tab) == "76, No clashes, 0 st, your pick"
}

test "typing carries no pick over, and a carried pick replaces the one that was there" {
  set_time_limit(120s)
  tab = open_tab("/")
  open_and_star(tab, "Gravel Octaves")
  tab.type("Chords", "Bbm Gb Db Ab")
  expect open_figures(tab) == "88, No clashes, −3 st"
  tab.click("Normal, −3 st: No clashes")
  expect open_figures(tab) == "88, No clashes, −3 st, your pick"
  tab.type("Chords", "Am F C G")
  tab.click("Key up")
  expect open_figures(tab) == "75, No clashes, +1 st, your pick"
}

test "a recut that's playing goes on in the new key, from the same bars" {
  set_time_limit(120s)
  tab = open_tab("/")
  tab.type("Tempo", "100")
  tab.type("Chords", "D C G G")
  tab.click("Allow recutting")
  open_and_star(tab, "Velvet Tresillo")
  expect open_figures(tab) == "Recut, 96, No clashes, 0 st, your pick"
  tab.click("Play")
  for _ in 0..2 { tab.click("Key up") }
  expect tab.value("Chords") == "E D A A" and heard(tab) == "E2 E3 B3 E4 G♯4"
  expect open_figures(tab) == "Recut, 94, No clashes, +2 st, your pick"
  expect tab.texts(css(".sources b")) == ["4", "2", "3", "1"]

  tab.click("Download MIDI")
  [file] = tab.downloads() else panic("there should be one download")
  expect pitches_in(file.body) == [40, 47, 47, 38, 50, 45, 45, 57, 52, 45, 57, 52]
}

test "a pick keeps its feel and its kind, there and back" {
  set_time_limit(120s)
  tab = open_tab("/")
  tab.click("Allow recutting")
  open_and_star(tab, "Marble Anchor")
  for (button, fit, shift) in [("Key down", 93, "0"), ("Key up", 91, "+2")] {
    for _ in 0..2 { tab.click(button) }
    expect open_figures(tab) == "Recut, {fit}, No clashes, {shift} st, your pick"
    expect tab.texts(css("hgroup b"))[0].starts_with("Double time")
  }
}

test "the buttons are off while the chords are refused, but not for a mistake in the tempo" {
  set_time_limit(120s)
  tab = open_tab("/")
  for chords in ["Am F H G", ""] {
    tab.type("Chords", chords)
    expect tab.is_disabled("Key down") and tab.is_disabled("Key up")
  }

  tab.type("Chords", "Am F C G")
  tab.type("Tempo", "96x")
  tab.click("Key up")
  expect tab.value("Chords") == "Bbm Gb Db Ab"
  tab.click("Key down")
  expect [tab.value("Tempo"), tab.value("Chords")] == ["96x", "Am F C G"]
}

test "the filters, the stars and the layers stay, and drums keep their pick" {
  set_time_limit(120s)
  tab = open_tab("/")
  tab.click("With chords")
  tab.click("Star Rooftop Heartbeat")
  tab.click("Layer Rooftop Heartbeat")
  tab.click("Drums")
  open_and_star(tab, "Lunar Backbeat")
  tab.click("Play")
  (before, listed) = (open_figures(tab), tab.texts(css(".row-link")))
  expect heard(tab) == "C2 C2 F♯2" and before.ends_with("your pick")
  tab.click("Key up")
  expect heard(tab) == "C2 D♭2 G♭2" and open_figures(tab) == before
  expect tab.texts(css(".row-link")) == listed
  expect tab.texts(css(".hear b")) == ["Rooftop Heartbeat", "Lunar Backbeat"]
  expect not tab.is_visible("Not the version you picked")
}

test "a pick that's carried past the pitch limit is ruled out, and comes back with the key" {
  set_time_limit(120s)
  tab = open_tab("/")
  open_and_star(tab, "Juniper Octaves")
  tab.click("Key down")
  expect tab.is_visible("Not the version you picked")
  tab.type("Pitch limit", "4")
  expect open_figures(tab) == "93, No clashes, −4 st, your pick"
  tab.type("Pitch limit", "3")
  tab.click("Key up")
  expect open_figures(tab) == "94, No clashes, −3 st, your pick"
}

test "a pick at six semitones changes octave, and comes back even to chords that are respelled" {
  set_time_limit(120s)
  tab = open_tab("/")
  tab.type("Pitch limit", "6")
  tab.click("Tundra Pump")
  paste_chords(tab, "e#m c♯ g# d#")
  (shift, away, moved, back) =
    each(("+6", "Key up", "−5", "Key down"), ("−6", "Key down", "+5", "Key up"))
  tab.click("Double time, {shift} st: No clashes")
  tab.click(away)
  expect open_figures(tab) == "91, No clashes, {moved} st, your pick"
  expect tab.has_text(css(".versions header"), "This is your pick.")
  tab.reload()
  tab.click("Tundra Pump")
  tab.click(back)
  expect tab.value("Chords") == "Fm Db Ab Eb"
  expect open_figures(tab) == "90, No clashes, {shift} st, your pick"
}

test "twelve presses bring back the chords and the pick" {
  set_time_limit(120s)
  tab = open_tab("/")
  open_and_star(tab, "Gravel Octaves")
  button = each("Key down", "Key up")
  for _ in 0..12 { tab.click(button) }
  expect tab.value("Chords") == "Am F C G"
    and open_figures(tab) == "76, No clashes, 0 st, your pick"
}

test "a move takes another tab's picks along, and leaves that tab's song and picks alone" {
  set_time_limit(120s)
  (first, second) = (open_tab("/"), open_tab("/"))
  open_and_star(first, "Gravel Octaves")
  second.click("Double time, +2 st: 2 clashes")
  first.click("Key up")
  expect second.value("Chords") == "Am F C G"
  expect second.texts(css("hgroup b")) == ["Double time · +1.1% speed · +2 st"]

  second.click("Key down")
  second.click("Gravel Octaves")
  expect open_figures(second) == "75, No clashes, −1 st, your pick"
  expect open_figures(first) == "75, No clashes, +1 st, your pick"
  first.type("Least busy", "16")
  first.click("Tundra Pump")
  expect first.texts(css("hgroup b")) == ["Double time · +1.1% speed · +3 st"]
}

test "the buttons are in view and big enough for a finger, and leave the chords room" {
  set_time_limit(120s)
  tab = open_tab("/")
  for width in [320, 390, 530, 820, 970, 1160, 1270] {
    tab.resize(width, 640)
    (field, hint) = (tab.bounding_box("Chords"), tab.bounding_box(css("#chords-hint")))
    expect field.width >= 260.0
    for name in ["Key down", "Key up"] {
      button = tab.bounding_box(name)
      expect button.width >= 44.0 and button.height >= if width < 500 { 44.0 } else { 40.0 }
      expect button.x + button.width <= F64(width) and (button.y - field.y).abs() < 50.0
      expect button.y + button.height <= hint.y or hint.x + hint.width <= button.x
      expect button.y + button.height <= tab.bounding_box(css(".dock")).y
    }
  }
}

test "the buttons follow the field in the tab order, and keep the focus" {
  set_time_limit(120s)
  tab = open_tab("/")
  tab.focus("Chords")
  for key in ["tab", "enter", "enter"] { tab.press(key) }
  expect tab.is_focused("Key down") and tab.value("Chords") == "Gm Eb Bb F"
  for key in ["tab", "enter"] { tab.press(key) }
  expect tab.is_focused("Key up") and tab.value("Chords") == "G#m E B F#"
}

test "d and u move the key, unless they're typed or the chords are refused" {
  set_time_limit(120s)
  tab = open_tab("/")
  open_and_star(tab, "Gravel Octaves")
  for key in ["d", "u", "u"] { tab.press(key) }
  expect tab.value("Chords") == "Bbm Gb Db Ab"
  expect open_figures(tab) == "75, No clashes, +1 st, your pick"

  tab.press_in("Chords", "end")
  tab.press("u")
  before = tab.screen()
  for key in ["d", "u"] {
    tab.press_in("Bass", key)
    expect tab.value("Chords") == "Bbm Gb Db Abu" and tab.screen() == before
  }
}

test "over power chords, a key change costs the finalists only their shift" {
  set_time_limit(120s)
  tab = open_tab("/")
  paste_chords(tab, "B5 E5 F#5 E5")
  expect likely_key(tab) == "4 bars, likely in B major."
  tab.click("Lead")
  open_and_star(tab, "Sunday Anthem")
  expect open_figures(tab) == "85, No clashes, −3 st, your pick"
  expect tab.texts(css("hgroup b"))[0].starts_with("Double time")
  open_and_star(tab, "Willow Hook")
  expect open_figures(tab) == "74, No clashes, 0 st, your pick"

  tab.click("Key up")
  expect tab.value("Chords") == "C5 F5 G5 F5" and likely_key(tab) == "4 bars, likely in C major."
  expect open_figures(tab) == "73, No clashes, +1 st, your pick"
  tab.click("Sunday Anthem")
  expect open_figures(tab) == "86, No clashes, −2 st, your pick"
}

test "a key that no chord is at home in moves with the chords too" {
  set_time_limit(120s)
  tab = open_tab("/")
  paste_chords(tab, "Dm7b5 G7")
  expect likely_key(tab) == "2 bars, likely in E♭ major."
  open_and_star(tab, "Juniper Walk")
  figures = css("{open_row} :is(.points, .shift)")
  expect tab.texts(figures) == ["35", "+2 st"]

  tab.click("Key down")
  expect tab.value("Chords") == "C#m7b5 F#7" and likely_key(tab) == "2 bars, likely in D major."
  expect tab.texts(figures) == ["36", "+1 st"]
}

test "a pick stays when its chords are respelled, and is dropped for every spelling at once" {
  set_time_limit(120s)
  tab = open_tab("/")
  open_and_star(tab, "Gravel Octaves")
  tab.click("Key up")
  for chords in ["Bbm Gb Db Ab", "A#m F# C# G#", "Bbmin Gb Db Ab"] {
    paste_chords(tab, chords)
    expect open_figures(tab) == "75, No clashes, +1 st, your pick"
  }

  paste_chords(tab, "Bbm7 Gb Db Ab")
  expect open_figures(tab).ends_with("−3 st")
  paste_chords(tab, "A#m F# C# G#")
  tab.click("Back to the best")
  paste_chords(tab, "Bbm Gb Db Ab")
  expect open_figures(tab) == "88, No clashes, −3 st"
}

test "picks that were saved by their chords' spelling come back over any spelling" {
  set_time_limit(120s)
  tab = open_tab("/")
  flats = `"Bbm Bbm Bbm Bbm Gb Gb Gb Gb Db Db Db Db Ab Ab Ab Ab":[[105,{"feel":"normal","shift":1,"is_recut":false}]]`
  sharps = `"A#m A#m A#m A#m F# F# F# F# C# C# C# C# G# G# G# G#":[[120,{"feel":"normal","shift":2,"is_recut":false}]]`
  tab.store(:local, "picks", `{"stet_version":2,"by_chords":{` + flats + "," + sharps + "}}")
  for chords in ["Bbm Gb Db Ab", "A#m F# C# G#"] {
    paste_chords(tab, chords)
    tab.reload()
    tab.click("Cedar Offbeat")
    expect open_figures(tab).ends_with("+2 st, your pick")
    tab.click("Gravel Octaves")
    expect open_figures(tab) == "75, No clashes, +1 st, your pick"

    // This saves them all again.
    tab.click("Star Marble Slap")
  }
}
