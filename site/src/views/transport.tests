import test_tabs { css, open_tab }
import ../page_steps { heard, open_figures }

with test_tabs

test "Play sounds the shifted loop over the chords, and Stop ends it" {
  tab = open_tab("/")
  tab.click("Play")

  // The loop was written from B1, and is shifted down two semitones.
  expect heard(tab) == "A1 A2 A3 C4 E4"
  expect tab.count(css(".playhead")) == 1 and tab.count(css(".note.sounding")) == 1
  tab.click("With chords")
  expect heard(tab) == "A1"
  tab.click("Drums")
  expect heard(tab) == "A1"
  tab.click("Stop")
  expect heard(tab) == "" and tab.count(css(".playhead")) == 0
}

test "the sound follows the song and the limits while it plays" {
  set_time_limit(120s)
  tab = open_tab("/")
  tab.click("Audition Tundra Pump")
  tab.type("Chords", "Cm Ab Eb Bb")
  expect heard(tab) == "C2 C3 C4 E♭4 G4"
  tab.type("Pitch limit", "0")
  expect heard(tab) == "B1 C3 C4 E♭4 G4"

  // Now no loop is within the limits.
  tab.type("Tempo", "96.1")
  tab.type("Stretch limit", "0")
  expect heard(tab) == "C3 C4 E♭4 G4"
}

test "a row's button takes over from another's, and a second press stops it" {
  tab = open_tab("/")
  tab.click("With chords")
  tab.click("Audition Tundra Pump")
  tab.click("Audition Rooftop Heartbeat")
  expect heard(tab) == "C2" and tab.texts(css("h2")) == ["Rooftop Heartbeat"]
  tab.click("Audition Rooftop Heartbeat")
  expect heard(tab) == "" and tab.is_visible("Play")
}

test "the sound goes on with the top result while the open loop is outside the limits" {
  set_time_limit(120s)
  tab = open_tab("/")
  tab.click("Audition Rusty Pocket")
  for (tempo, name, figures, first_note) in [
    ("90", "Juniper Octaves", "95, No clashes, −3 st", "A1"),
    ("96", "Rusty Pocket", "86, No clashes, +1 st", "C2"),
  ] {
    tab.type("Tempo", tempo)
    expect tab.texts(css("h2")) == [name] and open_figures(tab) == figures
    expect heard(tab) == "{first_note} A2 A3 C4 E4"
    expect tab.attribute("Audition {name}", "aria-pressed") == "true"
  }
}
