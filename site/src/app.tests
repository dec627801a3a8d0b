import random
import test_tabs { BrowserTab, css, open_tab, wait }
import ./music/scales { Mode }
import ./page_steps { heard, open_figures, open_row, paste_chords }

with test_tabs

test "README.md's example goes from a song to a downloaded bass line" {
  set_time_limit(120s)
  tab = open_tab("/")
  expect tab.texts(css(".song output")) == ["±8%", "±3 st"]
  tab.type("Tempo", "100")
  tab.type("Chords", "D C G G")
  expect tab.texts(css("h2")) == ["Slate Octaves"] and open_figures(tab).starts_with("61, ")
  tab.click("Turn on recutting")
  expect tab.texts(css("h2")) == ["Velvet Tresillo"]
  expect open_figures(tab) == "Recut, 96, No clashes, 0 st"
  tab.click("Play")
  expect heard(tab) == "D2 D3 A3 D4 F♯4"
  tab.click("Star this loop")
  expect tab.texts(css(".hear b")) == ["Velvet Tresillo"]
  tab.click("Download MIDI")
  expect tab.downloads().map(file => file.name) == ["Velvet Tresillo, 100 BPM, 0 st, recut.mid"]
}

test "the song, the limits, the picks and the finalists outlast a reload" {
  set_time_limit(120s)
  tab = open_tab("/")
  tab.click("Star Tundra Pump")
  tab.click("Tundra Pump")
  tab.type("Tempo", "95x")
  tab.type("Chords", "Bm G D A H")
  tab.type("Pitch limit", "4")
  tab.click("Double time, +4 st: 2 clashes")
  tab.reload()
  expect [tab.value("Tempo"), tab.value("Chords"), tab.value("Pitch limit")]
    == ["95x", "Bm G D A H", "4"]
  expect tab.texts(css(".roll .names b")) == ["Bm", "G", "D", "A"]
  expect tab.texts(css(".hear b")) == ["Tundra Pump"]
  tab.click("Hear Tundra Pump")
  expect tab.texts(css("hgroup b")) == ["Double time · 0.0% speed · +4 st"]
}

test "a reload forgets the layers, the filters and which loop is open" {
  set_time_limit(120s)
  tab = open_tab("/")
  for name in ["Star Rooftop Heartbeat", "Layer Rooftop Heartbeat", "Keys", "Clash-free"] {
    tab.click(name)
  }

  tab.click("Ferry Lounge")
  expect tab.attribute("Layer Rooftop Heartbeat", "aria-pressed") == "true"
  tab.reload()
  expect tab.texts(css(".hear b")) == ["Rooftop Heartbeat"]
  expect tab.attribute("Layer Rooftop Heartbeat", "aria-pressed") == "false"
  expect tab.texts(css(".filters [aria-pressed=true], .count")) == ["Bass 66", "66 of 800 loops"]
  expect not tab.is_checked("Clash-free") and tab.texts(css("h2")) == ["Tundra Pump"]
}

test "a new tab starts from the desk that was last changed" {
  set_time_limit(120s)
  first = open_tab("/")
  first.type("Tempo", "72.5")
  first.type("Chords", "Dm7 G7 | C H")
  first.type("Pitch limit", "5")
  before = desk_of(first)
  first.close()
  expect desk_of(open_tab("/")) == before
}

test "a saved song that can't be read is shown with advice, and the first visit's is used" {
  other = open_tab("/")
  other.store(:local, "desk", `{"tempo":"0","chords":"H","limits":{"stretch":1,"shift":1}}`)
  other.store(:local, "finalists", `{"ids":[-1, 5, 5, 800]}`)
  tab = open_tab("/")
  expect tab.value("Chords") == "H" and tab.count(css("[aria-invalid=true]")) == 2
  expect tab.is_visible("Enter a tempo from 30 to 300. Still using 96.")
  expect tab.texts(css(".roll .names b"))[..4] == ["Am", "F", "C", "G"]
  expect tab.count(css(".hear")) == 1
}

test "two tabs keep their own songs, and share their finalists" {
  set_time_limit(120s)
  (first, second) = (open_tab("/"), open_tab("/"))
  first.click("Star Marble Slap")
  second.click("Star Tundra Pump")
  second.click("Blues")
  wait(1s)
  expect first.value("Chords") == "Am F C G"
  expect first.texts(css(".hear b")) == ["Marble Slap", "Tundra Pump"]
}

test "a reload doesn't swap a tab's song for another tab's" {
  set_time_limit(120s)
  (first, second) = (open_tab("/"), open_tab("/"))
  first.type("Chords", "D G A Bm")
  second.type("Pitch limit", "2")
  first.reload()
  expect first.value("Chords") == "D G A Bm"
}

test "a reload doesn't throw away a chart that has one mistake" {
  tab = open_tab("/")
  tab.paste("Chords", "H7 | Em | C D | G")
  typed = tab.value("Chords")
  tab.reload()
  expect tab.value("Chords") == typed
}

const entries = [
  ("Tempo", "72.5"),
  ("Tempo", "1200"),
  ("Chords", "Dm7 G7 | C"),
  ("Chords", "H E A"),
  ("Chords", ""),
  ("Stretch limit", "2"),
  ("Pitch limit", "5"),
]

// What's in the form, and the song that's being used.
fn desk_of(tab: BrowserTab) -> List<Text> {
  [tab.value("Tempo"), tab.value("Chords")]
    + tab.texts(css(".song :is(small, output), .count, .roll .names b"))
}

test "a reload leaves a tab's desk as it was, whatever has been entered in any tab" {
  set_time_limit(180s)
  tabs = [open_tab("/"), open_tab("/")]
  var rng = random.new(1)
  for (field, text) in rng.sample(entries, entries.size) {
    tabs[rng.below(2)].type(field, text)
    for tab in tabs {
      before = desk_of(tab)
      tab.reload()
      expect desk_of(tab) == before
    }
  }
}

test "the page still works when nothing can be saved" {
  tab = open_tab("/")
  tab.set_storage_full(true)
  tab.click("Star Tundra Pump")
  tab.click("Double time, +2 st: 2 clashes")
  expect tab.texts(css("hgroup b")) == ["Double time · +1.1% speed · +2 st"]
  tab.type("Stretch limit", "1")
  expect tab.texts(css(".hear")) == ["1 Tundra Pump Outside your limits"]
}

test "a whole audition can be run from the keys" {
  tab = open_tab("/")
  for key in ["k", "s", "j", "j", "s", "c", "space"] { tab.press(key) }
  expect tab.texts(css(".hear b")) == ["Tundra Pump", "Rooftop Heartbeat"]
  expect heard(tab) == "C2"
  tab.press("1")
  tab.press("3")
  expect heard(tab) == "A1"

  // Space stops the sound, and doesn't also press the button that was last clicked.
  tab.click("Hear Rooftop Heartbeat")
  tab.press("space")
  expect heard(tab) == ""
}

test "the keys follow the table's order, and keep the open row in view" {
  tab = open_tab("/")
  tab.resize(1280, 500)
  tab.click(css("th button", text: "Loop"))
  names = tab.texts(css(".row-link"))
  for _ in 0..6 { tab.press("j") }
  expect tab.texts(css("h2")) == [names[6]]
  row = tab.bounding_box(css(open_row))
  expect row.y + row.height <= tab.bounding_box(css(".dock")).y
}

test "typing chords runs no shortcuts, and Enter plays them" {
  set_time_limit(120s)
  tab = open_tab("/")
  tab.type("Chords", "csus4 cmaj13")
  expect tab.count(css(".hear")) == 0 and tab.is_visible("Play")
  tab.press("enter")
  expect tab.is_visible("Stop")
}

test "v goes to the open version in the grid, unless it's typed or no loop is open" {
  set_time_limit(120s)
  tab = open_tab("/")
  tab.resize(390, 700)
  tab.click("Tundra Pump")
  tab.press("v")
  expect tab.is_focused("Double time, −2 st: No clashes") and not tab.is_visible("your pick")
  cell = tab.bounding_box("Double time, −2 st: No clashes")
  expect cell.y >= 0.0 and cell.y + cell.height <= tab.bounding_box(css(".dock")).y

  // It follows the open loop.
  tab.press("j")
  tab.press("v")
  expect tab.is_focused("Normal, −3 st: No clashes")

  tab.press_in("Chords", "end")
  tab.press("v")
  expect tab.value("Chords") == "Am F C Gv" and tab.is_focused("Chords")

  tab.type("Tempo", "180.25")
  tab.type("Stretch limit", "0")
  tab.press_in("Bass", "v")
  expect tab.count(css("h2")) == 0 and tab.is_focused("Bass")
}

test "nothing can be found out only by resting the pointer on it" {
  tab = open_tab("/")
  tab.click("Star this loop")
  tab.click("Soul")
  tab.click("Keys")
  tab.click("Rusty Ballad")
  tab.resize(1160, 800)

  // Every tooltip is on something that takes the focus, except for two kinds.
  expect tab.texts(css("[data-tip]:not(button, [tabindex='0'], .verdicts span, .barred)")) == []

  // Those only repeat what can be read in full on the page.
  expect tab.has_text(css(".versions header"), "Striped ones aren’t allowed.")
  for index in 0..tab.count(css(".verdicts span")) {
    beat = "[aria-label='Bar {index / 2 + 1}'] .verdicts :nth-child({index % 2 + 1})"
    expect not tab.overflows_horizontally(css(beat))
  }
}

test "help opens and closes" {
  tab = open_tab("/")
  tab.press("?")
  expect tab.is_visible("Writing chords") and tab.is_visible("Go to the open version in the grid")
  expect tab.has_text(css(".help"), "whatever is struck first before the next one stands in")
  expect tab.has_text(css(".help"), "A recut costs 3 points of fit")
  expect tab.has_text(css(".help"), "Key down and Key up move every chord by a semitone")
  expect tab.is_visible("Move the song a semitone up")
  tab.click("Close")
  expect not tab.is_visible("Writing chords")
}

test "the page fits a phone, a tablet and a small laptop" {
  set_time_limit(120s)
  tab = open_tab("/")
  tab.click("Star Tundra Pump")
  if each(false, true) {
    tab.click("Allow recutting")
    tab.click("Blues")
  }

  for width in [360, 820, 970, 1160] {
    tab.resize(width, 800)
    expect not tab.overflows_horizontally(css(".chords .caption"))
    expect not tab.overflows_horizontally(css("html"))
    expect not tab.overflows_horizontally(css(".audition"))
    expect not tab.overflows_horizontally(css("#results"))
  }
}

test "random use never breaks the page" {
  set_time_limit(180s)
  open_tab("/").run_random_steps(60)
}

const black_notes = [
  (1, "C♯", "D♭"), (3, "D♯", "E♭"), (6, "F♯", "G♭"), (8, "G♯", "A♭"), (10, "A♯", "B♭"),
]

test "nothing on the page respells the song's key, or a note of it" {
  set_time_limit(240s)
  tab = open_tab("/")
  tab.click("Keys")
  tab.click("Play")
  is_flat = each(false, true)
  for (tonic, sharp, flat) in black_notes {
    (spelled, respelled) = if is_flat { (flat, sharp) } else { (sharp, flat) }
    for (ending, mode) in [("", Mode.major), ("m", Mode.minor)] {
      paste_chords(tab, "{spelled}{ending}")
      expect heard(tab).contains(spelled)
      expect tab.is_visible("1 bar, likely in {spelled} {mode.name}.")
      expect tab.count(css("[data-tip$=' {spelled} {mode.name}']")) == 1
      expect not tab.screen().contains("{respelled} {mode.name}")

      notes = tab.texts(css(".verdicts, .meter")).join(" ")
      for (pitch, as_sharp, as_flat) in black_notes {
        if not mode.steps.has((pitch + 12 - tonic) % 12) { continue }
        expect not notes.contains(if is_flat { as_sharp } else { as_flat })
      }
    }
  }
}
