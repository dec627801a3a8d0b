import random
import test_tabs { css, open_tab }
import ../page_steps { heard, open_row }

with test_tabs

test "finalists are heard one at a time, whatever the filters show" {
  tab = open_tab("/")
  tab.click("Star Rooftop Heartbeat")
  tab.click("Star this loop")
  expect tab.texts(css(".hear"))
    == ["1 Rooftop Heartbeat 91 · No clashes", "2 Tundra Pump 94 · No clashes"]
  tab.click("Keys")
  tab.click("With chords")
  tab.click("Hear Rooftop Heartbeat")
  expect heard(tab) == "C2"
  tab.click("Hear Tundra Pump")
  expect heard(tab) == "A1"
  tab.click("Remove Rooftop Heartbeat")
  tab.click("Star this loop")
  expect tab.count(css(".hear")) == 0
}

test "a layer plays once under the open loop, until it's outside the limits or removed" {
  tab = open_tab("/")
  tab.click("With chords")
  tab.click("Star Rooftop Heartbeat")
  tab.click("Layer Rooftop Heartbeat")
  tab.click("Hear Rooftop Heartbeat")
  expect heard(tab) == "C2"
  tab.click("Tundra Pump")
  expect heard(tab) == "A1 C2"

  // It has to go from 93 to 96, which is 3.2% faster.
  tab.type("Stretch limit", "3")
  expect heard(tab) == "A1" and tab.is_disabled("Hear Rooftop Heartbeat")
  expect tab.texts(css(".hear small")) == ["Outside your limits"]
  tab.type("Stretch limit", "4")
  expect heard(tab) == "A1 C2"

  tab.click("Remove Rooftop Heartbeat")
  tab.click("Star Rooftop Heartbeat")
  expect heard(tab) == "A1"
}

test "a layer is heard in full, even where the open loop has the same notes" {
  tab = open_tab("/")
  tab.click("With chords")
  tab.click("Drums")
  tab.click("Star Lunar Backbeat")
  tab.click("Layer Lunar Backbeat")
  tab.click("Audition Chrome Backbeat")

  // Each of the two begins with a hard kick and a hard hi-hat.
  expect heard(tab) == "C2 C2 F♯2 F♯2"
}

test "every layer is heard, even when no loop is open" {
  tab = open_tab("/")
  tab.click("With chords")
  for name in ["Rooftop Heartbeat", "Tundra Pump"] {
    tab.click("Star {name}")
    tab.click("Layer {name}")
  }

  // No pad is this busy.
  tab.click("Pad")
  tab.type("Least busy", "8")
  tab.click("Play")
  expect tab.count(css("h2")) == 0 and heard(tab) == "A1 C2"

  // The meter names a kick C2, and a hi-hat F♯2.
  tab.click("Drums")
  tab.click("Lunar Backbeat")
  expect heard(tab) == "A1 C2 C2 F♯2"
}

test "a wider limit doesn't move a finalist from the version that was starred" {
  set_time_limit(120s)
  tab = open_tab("/")
  figures = css("{open_row} :is(.points, .shift, .picked)")
  tab.click("Gravel Octaves")
  expect tab.texts(figures) == ["76", "0 st"]
  tab.click("Star Gravel Octaves")
  tab.type("Pitch limit", "6")
  expect tab.texts(figures) == ["76", "0 st", "your pick"]

  tab.reload()
  tab.click("Gravel Octaves")
  expect tab.texts(figures) == ["76", "0 st", "your pick"]
  expect tab.texts(css("hgroup b"))[0].ends_with(" · 0 st")
  tab.click("Download MIDI")
  expect tab.downloads().map(file => file.name) == ["Gravel Octaves, 96 BPM, 0 st.mid"]

  tab.click("Back to the best")
  expect tab.texts(figures) == ["87", "−4 st"]
}

test "however a version was settled on, it stays wherever the limits and the tempo allow it" {
  set_time_limit(360s)
  tab = open_tab("/")
  open_version = css(".version[aria-pressed=true]")

  // This one is a finalist already, from other chords.
  tab.type("Chords", "C")
  tab.click("Star Honey Gallop")
  tab.type("Chords", "Am F C G")

  // Each of these has another best version at a pitch limit of 6.
  var settled = Map<Text, Text>()
  for way, name in ["Gravel Octaves", "Honey Pump", "Velvet Tresillo", "Honey Gallop"] {
    tab.click(name)
    settled[name] = tab.attribute(open_version, "aria-label") else panic("it has a label")
    match way {
      0 => tab.click("Star {name}")
      1 => tab.click("Star this loop")
      2 => tab.press("s")
      else => tab.click(open_version)
    }
  }

  // These loops can reach every one of the tempos, in one feel or in two.
  var rng = random.new(1), checks = 0
  speeds = [(96, 8), (99, 12), (130, 50), (192, 8)]
  drawn = rng.sample([0, 1, 2, 3, 4, 5, 6], 7).map(shift => (speeds[rng.below(4)], shift))
  for ((tempo, stretch), shift) in drawn + [((96, 8), 6)] {
    tab.type("Tempo", "{tempo}")
    tab.type("Stretch limit", "{stretch}")
    tab.type("Pitch limit", "{shift}")
    for name, label in settled {
      tab.click("Hear {name}")
      tab.press("space")
      if tab.count(css(".version[aria-label='{label}']")) == 0 { continue }
      expect (name, tab.attribute(open_version, "aria-label")) == (name, some(label))
      checks += 1
    }
  }

  expect checks >= 12
}

test "a card says when its pick is ruled out, and the pick returns once it's allowed" {
  set_time_limit(120s)
  tab = open_tab("/")
  tab.click("Gravel Octaves")
  tab.click("Star this loop")
  tab.type("Pitch limit", "6")
  tab.click("Back to the best")
  expect not tab.is_visible("Back to the best")
  tab.click("Normal, −4 st: No clashes")
  expect tab.has_text(css(".versions header"), "This is your pick. Back to the best")

  shown = css("{open_row} :is(.shift, .picked), .hear small")
  tab.type("Pitch limit", "3")
  expect tab.texts(shown) == ["0 st", "76 · No clashes · Not the version you picked"]
  expect tab.has_text(css(".versions header"), "Nor is your pick. Back to the best")
  tab.type("Pitch limit", "4")
  expect tab.texts(shown) == ["−4 st", "your pick", "87 · No clashes"]

  // At half the tempo, it's only within reach in double time.
  tab.type("Tempo", "48")
  expect tab.is_visible("Not the version you picked")
  tab.click("Back to the best")
  expect not tab.is_visible("Not the version you picked")
  tab.type("Tempo", "96")
  expect tab.texts(shown) == ["−4 st", "87 · No clashes"]
}

test "removing a star neither drops a pick nor makes one, and a star picks only for its chords" {
  set_time_limit(120s)
  tab = open_tab("/")
  shown = css("{open_row} :is(.shift, .picked)")
  tab.click("Gravel Octaves")
  tab.click("Star this loop")
  tab.type("Pitch limit", "6")
  tab.type("Chords", "Bm G D A")
  expect tab.texts(shown) == ["−2 st"] and not tab.is_visible("Back to the best")
  tab.click("Remove Gravel Octaves")
  expect tab.texts(shown) == ["−2 st"]

  tab.type("Chords", "Am F C G")
  for _ in 0..3 {
    expect tab.texts(shown) == ["0 st", "your pick"]
    tab.click("Star this loop")
  }
}

test "a pick keeps its kind, and a recut one is ruled out while the switch is off" {
  set_time_limit(120s)
  tab = open_tab("/")
  shown = css("{open_row} :is(.recut, .shift, .picked), .hear small")
  tab.click("With chords")
  tab.click("Gravel Octaves")
  tab.click("Star this loop")
  tab.click("Allow recutting")
  expect tab.texts(shown) == ["0 st", "your pick", "76 · No clashes"]
  tab.click("Back to the best")
  expect tab.texts(shown) == ["Recut", "−2 st", "81 · No clashes · Recut"]
  expect tab.texts(css(".sources b")) == ["4", "4", "2", "2"]

  tab.click("Normal, recut, +3 st: No clashes")
  picked: List<Text> = ["Recut", "+3 st", "your pick", "80 · No clashes · Recut"]
  tab.click("Play")
  expect tab.texts(shown) == picked and heard(tab) == "C2"
  tab.click("Allow recutting")
  expect tab.texts(shown) == ["0 st", "76 · No clashes · Not the version you picked"]
  expect heard(tab) == "E2" and tab.count(css(".recut")) == 0

  tab.reload()
  tab.click("Allow recutting")
  tab.click("Gravel Octaves")
  expect tab.texts(shown) == picked
}
