import test_tabs { css, open_tab }
import ../audio/midi { pitches_in }
import ../page_steps { heard, likely_key, open_and_star, open_figures, open_row, paste_chords }

with test_tabs

test "the buttons move the chords in their field, and the song follows" {
  set_time_limit(120s)
  tab = open_tab("/")
  for (button, chords) in [
    ("Key up", "Bbm Gb Db Ab"),
    ("Key up", "Bm G D A"),
    ("Key down", "Bbm Gb Db Ab"),
    ("Key down", "Am F C G"),
    ("Key down", "G#m E B F#"),
    ("Key down", "Gm Eb Bb F"),
  ] {
    tab.click(button)
    expect tab.value("Chords") == chords
    expect tab.texts(css(".roll .names b"))[..4].join(" ") == chords
  }
}

test "the buttons spell chords by their own rule, which the likely key's name needn't share" {
  set_time_limit(120s)
  tab = open_tab("/")
  for (chords, buttons, moved, hint) in [
    ("Db Ab Bbm Gb", "Key up,Key down", "C# G# A#m F#", "4 bars, likely in C♯ major."),
    ("Dm7 G7", "Key up", "D#m7 G#7", "2 bars, likely in D♭ major."),
  ] {
    paste_chords(tab, chords)
    for button in buttons.split(',') { tab.click(button) }
    expect tab.value("Chords") == moved and likely_key(tab) == hint
  }
}

test "a stray ending that was read as a chord on B is moved as one" {
  set_time_limit(120s)
  tab = open_tab("/")
  paste_chords(tab, "Bm7 b5/F E7")
  expect likely_key(tab).starts_with("3 bars")
  tab.click("Key up")
  expect tab.value("Chords") == "Cm7 C5/Gb F7"
}

test "a recut that's playing goes on in the new key, from the same bars" {
  set_time_limit(120s)
  tab = open_tab("/")
  tab.type("Tempo", "100")
  tab.type("Chords", "D C G G")
  tab.click("Allow recutting")
  open_and_star(tab, "Velvet Tresillo")
  expect open_figures(tab) == "Recut, 96, No clashes, 0 st, your pick"
  tab.click("Play")
  for _ in 0..2 { tab.click("Key up") }
  expect tab.value("Chords") == "E D A A" and heard(tab) == "E2 E3 B3 E4 G♯4"
  expect open_figures(tab) == "Recut, 94, No clashes, +2 st, your pick"
  expect tab.texts(css(".sources b")) == ["4", "2", "3", "1"]

  tab.click("Download MIDI")
  [file] = tab.downloads() else panic("there should be one download")
  expect pitches_in(file.body) == [40, 47, 47, 38, 50, 45, 45, 57, 52, 45, 57, 52]
}

test "the buttons are off while the chords are refused, but not for a mistake in the tempo" {
  set_time_limit(120s)
  tab = open_tab("/")
  for chords in ["Am F H G", ""] {
    tab.type("Chords", chords)
    expect tab.is_disabled("Key down") and tab.is_disabled("Key up")
  }

  tab.type("Chords", "Am F C G")
  tab.type("Tempo", "96x")
  tab.click("Key up")
  expect tab.value("Chords") == "Bbm Gb Db Ab"
  tab.click("Key down")
  expect [tab.value("Tempo"), tab.value("Chords")] == ["96x", "Am F C G"]
}

test "the filters, the stars and the layers stay, and drums keep their pick" {
  set_time_limit(120s)
  tab = open_tab("/")
  tab.click("With chords")
  tab.click("Star Rooftop Heartbeat")
  tab.click("Layer Rooftop Heartbeat")
  tab.click("Drums")
  open_and_star(tab, "Lunar Backbeat")
  tab.click("Play")
  (before, listed) = (open_figures(tab), tab.texts(css(".row-link")))
  expect heard(tab) == "C2 C2 F♯2" and before.ends_with("your pick")
  tab.click("Key up")
  expect heard(tab) == "C2 D♭2 G♭2" and open_figures(tab) == before
  expect tab.texts(css(".row-link")) == listed
  expect tab.texts(css(".hear b")) == ["Rooftop Heartbeat", "Lunar Backbeat"]
  expect not tab.is_visible("Not the version you picked")
}

test "the buttons are in view and big enough for a finger, and leave the chords room" {
  set_time_limit(120s)
  tab = open_tab("/")
  for width in [320, 390, 530, 820, 970, 1160, 1270] {
    tab.resize(width, 640)
    (field, hint) = (tab.bounding_box("Chords"), tab.bounding_box(css("#chords-hint")))
    expect field.width >= 260.0
    for name in ["Key down", "Key up"] {
      button = tab.bounding_box(name)
      expect button.width >= 44.0 and button.height >= if width < 500 { 44.0 } else { 40.0 }
      expect button.x + button.width <= F64(width) and (button.y - field.y).abs() < 50.0
      expect button.y + button.height <= hint.y or hint.x + hint.width <= button.x
      expect button.y + button.height <= tab.bounding_box(css(".dock")).y
    }
  }
}

test "the buttons follow the field in the tab order, and keep the focus" {
  set_time_limit(120s)
  tab = open_tab("/")
  tab.focus("Chords")
  for key in ["tab", "enter", "enter"] { tab.press(key) }
  expect tab.is_focused("Key down") and tab.value("Chords") == "Gm Eb Bb F"
  for key in ["tab", "enter"] { tab.press(key) }
  expect tab.is_focused("Key up") and tab.value("Chords") == "G#m E B F#"
}

test "d and u move the key, unless they're typed or the chords are refused" {
  set_time_limit(120s)
  tab = open_tab("/")
  open_and_star(tab, "Gravel Octaves")
  for key in ["d", "u", "u"] { tab.press(key) }
  expect tab.value("Chords") == "Bbm Gb Db Ab"
  expect open_figures(tab) == "75, No clashes, +1 st, your pick"

  tab.press_in("Chords", "end")
  tab.press("u")
  before = tab.screen()
  for key in ["d", "u"] {
    tab.press_in("Bass", key)
    expect tab.value("Chords") == "Bbm Gb Db Abu" and tab.screen() == before
  }
}

test "over power chords, a key change costs the finalists only their shift" {
  set_time_limit(120s)
  tab = open_tab("/")
  paste_chords(tab, "B5 E5 F#5 E5")
  expect likely_key(tab) == "4 bars, likely in B major."
  tab.click("Lead")
  open_and_star(tab, "Sunday Anthem")
  expect open_figures(tab) == "85, No clashes, −3 st, your pick"
  expect tab.texts(css("hgroup b"))[0].starts_with("Double time")
  open_and_star(tab, "Willow Hook")
  expect open_figures(tab) == "74, No clashes, 0 st, your pick"

  tab.click("Key up")
  expect tab.value("Chords") == "C5 F5 G5 F5" and likely_key(tab) == "4 bars, likely in C major."
  expect open_figures(tab) == "73, No clashes, +1 st, your pick"
  tab.click("Sunday Anthem")
  expect open_figures(tab) == "86, No clashes, −2 st, your pick"
}

test "a key that no chord is at home in moves with the chords too" {
  set_time_limit(120s)
  tab = open_tab("/")
  paste_chords(tab, "Dm7b5 G7")
  expect likely_key(tab) == "2 bars, likely in E♭ major."
  open_and_star(tab, "Juniper Walk")
  figures = css("{open_row} :is(.points, .shift)")
  expect tab.texts(figures) == ["35", "+2 st"]

  tab.click("Key down")
  expect tab.value("Chords") == "C#m7b5 F#7" and likely_key(tab) == "2 bars, likely in D major."
  expect tab.texts(figures) == ["36", "+1 st"]
}
