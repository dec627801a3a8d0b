import random
import test_tabs { css, open_tab, wait }
import ../page_steps { paste_chords }

with test_tabs

test "the form says how it has read the chords" {
  tab = open_tab("/")
  expect tab.texts(css("#chords-hint b")) == ["4 bars, likely in A minor."]
  tab.type("Chords", "D A | G")
  expect tab.texts(css("#chords-hint b")) == ["2 bars, likely in D major."]
}

test "a chart that's pasted as two lines keeps its four bars" {
  set_time_limit(120s)
  tab = open_tab("/")
  results = css("#chords-hint b, .roll .names b, td :is(.row-link, .points, .shift)")
  typed = tab.texts(results)
  for text in ["Am | F\nC | G", "| Am | F |\n| C | G |", "Am F\nC G"] {
    tab.type("Chords", "D")
    paste_chords(tab, text)
    expect tab.texts(css("#chords-hint b")) == ["4 bars, likely in A minor."]
    expect tab.texts(results) == typed
  }
}

test "a chart has the bars that were written, however its lines end and wherever they're pasted" {
  set_time_limit(240s)
  tab = open_tab("/")
  var rng = random.new(1)
  for line_end in ["\n", "\r\n", "\r", " \n\n ", " |\n", "\n| ", " |\r\n| "] {
    // The bar line is either in what's pasted, or in the field already, on either side.
    for side in 0..3 {
      bars = rng.sample(["Am", "F G", "C", "Dm7 G7", "E7 Am D"], 4)
      (before, pasted, after) = match side {
        0 => ("", "{bars[0]} | {bars[1..].join(line_end)}{line_end}", "")
        1 => ("{bars[0]} | {bars[1]}", "{line_end}{bars[2..].join(line_end)}", "")
        else => ("", "{bars[..2].join(line_end)}{line_end}", "{bars[2]} | {bars[3]}")
      }

      paste_chords(tab, "{before} {after}")
      if before.is_empty() { tab.press("home") }
      tab.paste("Chords", pasted)
      expect tab.texts(css(".roll .names"))[..4].join(" | ") == bars.join(" | ")
      expect tab.texts(css("#chords-hint b"))[0].starts_with("4 bars")
    }
  }
}

test "a paste of several lines replaces the selection, leaves the caret after it, and is undone" {
  set_time_limit(120s)
  tab = open_tab("/")
  tab.type("Chords", "B♭ | G")
  tab.press("shift+left")
  tab.paste("Chords", "F\nC")
  tab.press("7")
  expect tab.value("Chords") == "B♭ | F | C7"
  expect tab.texts(css("#chords-hint b"))[0].starts_with("3 bars")

  paste_chords(tab, "Am | F\nC | G")
  tab.press("ctrl+z")
  expect tab.value("Chords") == "B♭ | F | C7"

  // The bar lines that are replaced don't count.
  paste_chords(tab, "Am F\nC G")
  expect tab.value("Chords") == "Am F C G"
}

test "a mistake gets advice, which goes once it's mended" {
  tab = open_tab("/")
  tab.type("Chords", "Am H")
  tab.type("Tempo", "960")
  expect tab.is_visible("Can’t read “H” as a chord. Still using the last chords.")
  expect tab.is_visible("Enter a tempo from 30 to 300. Still using 96.")
  expect tab.count(css("[aria-invalid=true]")) == 2
  tab.click("Blues")
  tab.click("Replace it")
  expect tab.count(css("[aria-invalid=true]")) == 0
}

test "a typo leaves the chords before it in use, even after a reload" {
  set_time_limit(120s)
  tab = open_tab("/")
  tab.type("Chords", "Bm G H A")
  for _ in 0..2 {
    expect tab.is_visible("Can’t read “H” as a chord. Still using the last chords.")
    expect Set.of(tab.texts(css(".roll .names b"))).keys() == ["Bm", "G"]
    tab.reload()
  }
}

test "a chart that would be a guess gets advice, and the last chords stay in use" {
  set_time_limit(120s)
  tab = open_tab("/")
  tab.type("Chords", "D G")
  for (text, advice) in [
    ("C / / / G / / /", "A lone / needs bar lines."),
    ("Am / F / C / G", "use % to repeat a bar. Still using the last chords."),
    ("Cm7 b5", "Join “b5” to its chord"),
  ] {
    paste_chords(tab, text)
    expect tab.has_text(css("#chords-hint"), advice)
    expect tab.texts(css(".roll .names b"))[..2] == ["D", "G"]
  }
}

test "a chart that was saved before it was refused stays in its field, and names what's in use" {
  set_time_limit(120s)
  other = open_tab("/")
  other.store(
    :local,
    "desk",
    `{"tempo":"96","chords":"Cm7 b5","limits":{"stretch":8,"shift":3},"typed_tempo":"96","typed_chords":"Cm7 b5"}`,
  )
  tab = open_tab("/")
  for _ in 0..2 {
    expect tab.value("Chords") == "Cm7 b5" and tab.has_text(css("#chords-hint"), "Join “b5”")
    expect tab.has_text(css("#chords-hint"), "Still using Am F C G.")
    expect tab.texts(css(".roll .names b"))[..4] == ["Am", "F", "C", "G"]
    tab.type("Pitch limit", "4")
    tab.reload()
  }

  // That lasts until a chart can be read.
  paste_chords(tab, "Cm7 b9")
  expect tab.has_text(css("#chords-hint"), "Still using Am F C G.")
  paste_chords(tab, "Cm7")
  paste_chords(tab, "Cm7 b9")
  expect tab.has_text(css("#chords-hint"), "Still using the last chords.")
  expect tab.texts(css(".roll .names b"))[0] == "Cm7"
}

test "a tempo that's too fine is told so" {
  tab = open_tab("/")
  tab.type("Tempo", "117.453")
  expect tab.texts(css("#tempo-hint")) == ["Use at most two decimals. Still using 117.45."]
}

test "one click on an example doesn't wipe out the song" {
  set_time_limit(120s)
  tab = open_tab("/")
  tab.type("Chords", "Dm7 G7 | C")
  tab.click("Blues")
  tab.click("Keep my song")
  expect [tab.value("Tempo"), tab.value("Chords")] == ["96", "Dm7 G7 | C"]
}

test "one example follows another unasked, until even its tempo has been changed" {
  tab = open_tab("/")
  tab.click("Blues")
  tab.click("Soul")
  expect [tab.value("Tempo"), tab.value("Chords")] == ["72", "Ebmaj7 Cm7 | Fm7 Bb7"]
  tab.type("Tempo", "74")
  tab.click("Pop")
  expect tab.is_visible("Replace your song with the Pop example?")
}

test "the limits show what they're set to" {
  tab = open_tab("/")
  tab.type("Stretch limit", "15")
  tab.type("Pitch limit", "1")
  expect tab.texts(css(".song output")) == ["±15%", "±1 st"]
}

test "taps set the tempo, and a pause begins a new count" {
  tab = open_tab("/")
  for (gap, tempo) in [(0ms, "96"), (500ms, "120"), (700ms, "100"), (3s, "100"), (400ms, "150")] {
    wait(gap)
    tab.click("Tap it in")
    expect tab.value("Tempo") == tempo
  }
}

test "recutting starts off, even on a desk that was saved without it, and is kept as a limit is" {
  set_time_limit(120s)
  other = open_tab("/")
  expect not other.is_checked("Allow recutting")
  other.store(:local, "desk", `{"tempo":"100","chords":"D C G G","limits":{"stretch":8,"shift":2}}`)
  tab = open_tab("/")
  expect tab.value("Pitch limit") == "2" and not tab.is_checked("Allow recutting")
  expect tab.count(css(".recut")) == 0

  tab.press_in("Allow recutting", "space")
  tab.type("Pitch limit", "3")
  tab.reload()
  expect tab.is_checked("Allow recutting") and tab.texts(css("h2")) == ["Velvet Tresillo"]
  expect open_tab("/").is_checked("Allow recutting") and not other.is_checked("Allow recutting")
}
