import test_tabs { css, open_tab }
import ../audio/midi { pitches_in }
import ../page_steps { heard, open_row, paste_chords }

with test_tabs

test "the best bass line is open from the start, and its row and its roll agree" {
  // Tundra Pump is eighth notes on the roots of Bm, G, D and A, two bars each, at 190. So in double
  // time it's played at 192. Six of its 64 notes are passing, which costs 3 points, its stretch
  // costs 1, and its shift 2.
  tab = open_tab("/")
  expect tab.texts(css("{open_row} .cell > :not(.lamps, .name, .star)")) == [
    "Tundra Pump", "Bass · 190 BPM · B minor", "94", "No clashes", "+1.1%", "Double time", "−2 st",
    "to A minor", "16", "a bar",
  ]
  expect tab.texts(css("hgroup p"))
    == ["Bass · 190 BPM · B minor → Double time · +1.1% speed · −2 st"]
  expect tab.attribute(css(".dial"), "aria-label") == "Fit: 94 out of 100"
  expect tab.texts(css(".roll .names b")) == ["Am", "F", "C", "G"]
  expect tab.texts(css(".verdicts span"))
    == ["● A", "● A", "● F", "● F", "● C", "● C", "● G", "● G"]
  expect tab.count(css(".note")) == 64 and tab.count(css(".note.is-rest")) == 6

  // The one passing note of the last bar is an F, on the eighth sixteenth, in row 14 of 15.
  passing = css(".bar:last-child .note.is-rest")
  expect tab.attribute(passing, "x") == "43.75%" and tab.attribute(passing, "width") == "6.25%"
  expect tab.attribute(passing, "y") == "{1300.0 / 15.0}%"

  // From F♯2 down to E1, the G chord has three notes, of which D2 is the highest.
  expect tab.count(css(".bar:last-child .lane")) == 3
  expect tab.attribute(css(".bar:last-child .lane:first-child"), "y") == "{400.0 / 15.0}%"
}

test "a chosen loop is scored again when the chords change" {
  set_time_limit(120s)
  tab = open_tab("/")
  tab.click("Tundra Pump")
  tab.type("Chords", "Am | F | C | G D")
  expect tab.texts(css("h2")) == ["Tundra Pump"]
  expect tab.texts(css(".verdicts .is-clash")) == ["✕ G"]
  expect tab.texts(css("{open_row} .clashes")) == ["1 clash"]
  expect tab.count(css("{open_row} .lamps :last-child.is-clash")) == 1
}

test "a chosen loop gives way while it's outside the limits" {
  tab = open_tab("/")
  tab.click("Juniper Octaves")
  tab.type("Stretch limit", "4")
  expect tab.texts(css("h2")) == ["Tundra Pump"]
  tab.type("Stretch limit", "5")
  expect tab.texts(css("h2")) == ["Juniper Octaves"]
}

test "the MIDI file is the version that's showing" {
  tab = open_tab("/")
  tab.click("Double time, +2 st: 2 clashes")
  tab.click("Download MIDI")
  [file] = tab.downloads() else panic("there should be one download")
  expect file.name == "Tundra Pump, 96 BPM, 2 st.mid"

  // The tempo's last byte is followed by the first note, which is B1 + 2.
  expect file.body.contains([0x68, 0, 0x90, 37])
}

test "a recut says so in its row, its panel, its sheet and its file, and is what's heard" {
  set_time_limit(120s)
  tab = open_tab("/")
  tab.type("Tempo", "100")
  tab.type("Chords", "D C G G")
  tab.click("Allow recutting")
  expect tab.texts(css("{open_row} :is(.row-link, small, .points, .shift)")) == [
    "Velvet Tresillo",
    "Recut",
    "Bass · 98 BPM · G major",
    "96",
    "No clashes",
    "0 st",
    "in G major",
    "a bar",
  ]
  expect tab.texts(css("hgroup b")) == ["+2.0% speed · 0 st · Recut"]
  expect tab.texts(css(".score-sheet dl > div"))[4..]
    == ["Shift 0 st costs 0", "Recut Yes costs 3", "Stretch +2.0% costs 1"]
  expect tab.count(css("{open_row} .lamps .is-in_chord")) == 8

  tab.click("Download MIDI")
  [file] = tab.downloads() else panic("there should be one download")
  expect file.name == "Velvet Tresillo, 100 BPM, 0 st, recut.mid"
  expect pitches_in(file.body) == [38, 45, 45, 36, 48, 43, 43, 55, 50, 43, 55, 50]

  // As written, it would begin on a G.
  tab.click("With chords")
  tab.click("Star this loop")
  tab.click("Layer Velvet Tresillo")
  tab.click("Play")
  expect heard(tab) == "D2" and tab.texts(css(".hear small")) == ["96 · No clashes · Recut"]
  tab.click("Drums")
  tab.click("Lunar Backbeat")
  expect heard(tab) == "C2 D2 F♯2" and tab.count(css(".recut")) == 0
}

test "the roll numbers a recut's pieces, and lays each under its own half or whole bar" {
  set_time_limit(120s)
  tab = open_tab("/")
  tab.click("Allow recutting")
  tab.click("Juniper Octaves")
  expect tab.count(css(".sources")) == 0
  tab.click("Marble Anchor")
  expect tab.texts(css(".sources b")).join(" ") == "1 2 7 7 3 3 5 5"

  tab.type("Tempo", "100")
  tab.type("Chords", "C | Am F | G / / C | F")
  tab.click("Lantern Anchor")
  expect tab.texts(css(".sources")) == ["bar 1", "bar 1 bar 2", "bar 3", "bar 4"]
  expect tab.count(css(".note")) == 5
  piece = tab.bounding_box(css("[aria-label='Bar 2'] .sources > :last-child"))
  chord = tab.bounding_box(css("[aria-label='Bar 2'] .names > :last-child"))
  expect (piece.x - chord.x).abs() <= 2.0
}

test "the pieces of 32 bars in double time can all be read on a phone" {
  set_time_limit(120s)
  tab = open_tab("/")
  tab.click("Marble Anchor")
  paste_chords(tab, "Am F C G ".repeat(8))
  tab.click("Allow recutting")
  tab.resize(320, 800)
  expect tab.count(css(".sources b")) == 64
  expect not tab.overflows_horizontally(css("[aria-label='Bar 32'] .sources > :last-child"))
  expect not tab.overflows_horizontally(css("html"))
}

test "the key and the notes are named as the song spells them" {
  set_time_limit(120s)
  tab = open_tab("/")
  tab.click("Gravel Octaves")
  for (chords, key, notes) in [
    ("G#m E B F#", "G♯ minor", "D♯ G♯ D♯ A♯"),
    ("Db Ab Bbm Gb", "D♭ major", "E♭ A♭ E♭ B♭"),
  ] {
    paste_chords(tab, chords)
    tab.click(css(".version[aria-label^='Normal, −1 st']"))
    expect tab.texts(css("#chords-hint b")) == ["4 bars, likely in {key}."]
    for beat in [1, 2] {
      expect tab.texts(css(".verdicts :nth-child({beat})"))
          .map(it => it.cut(' ').1 else "")
          .join(" ")
        == notes
    }
  }

  tab.click("Cedar Offbeat")
  expect tab.has_text(css(open_row), "to D♭ major")

  for (chords, hint) in [
    ("C# G# A#m F#", "4 bars, likely in C♯ major."),
    ("Ebm7 Ab7", "2 bars, likely in D♭ major."),
    ("A#m F# C# G#", "4 bars, likely in A♯ minor."),
  ] {
    paste_chords(tab, chords)
    expect tab.texts(css("#chords-hint b")) == [hint]
  }
}
