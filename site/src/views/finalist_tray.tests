import test_tabs { css, open_tab }
import ../page_steps { heard }

with test_tabs

test "finalists are heard one at a time, whatever the filters show" {
  tab = open_tab("/")
  tab.click("Star Rooftop Heartbeat")
  tab.click("Star this loop")
  expect tab.texts(css(".hear"))
    == ["1 Rooftop Heartbeat 91 · No clashes", "2 Tundra Pump 94 · No clashes"]
  tab.click("Keys")
  tab.click("With chords")
  tab.click("Hear Rooftop Heartbeat")
  expect heard(tab) == "C2"
  tab.click("Hear Tundra Pump")
  expect heard(tab) == "A1"
  tab.click("Remove Rooftop Heartbeat")
  tab.click("Star this loop")
  expect tab.count(css(".hear")) == 0
}

test "a layer plays once under the open loop, until it's outside the limits or removed" {
  tab = open_tab("/")
  tab.click("With chords")
  tab.click("Star Rooftop Heartbeat")
  tab.click("Layer Rooftop Heartbeat")
  tab.click("Hear Rooftop Heartbeat")
  expect heard(tab) == "C2"
  tab.click("Tundra Pump")
  expect heard(tab) == "A1 C2"

  // It has to go from 93 to 96, which is 3.2% faster.
  tab.type("Stretch limit", "3")
  expect heard(tab) == "A1" and tab.is_disabled("Hear Rooftop Heartbeat")
  expect tab.texts(css(".hear small")) == ["Outside your limits"]
  tab.type("Stretch limit", "4")
  expect heard(tab) == "A1 C2"

  tab.click("Remove Rooftop Heartbeat")
  tab.click("Star Rooftop Heartbeat")
  expect heard(tab) == "A1"
}

test "a layer is heard in full, even where the open loop has the same notes" {
  tab = open_tab("/")
  tab.click("With chords")
  tab.click("Drums")
  tab.click("Star Lunar Backbeat")
  tab.click("Layer Lunar Backbeat")
  tab.click("Audition Chrome Backbeat")

  // Each of the two begins with a hard kick and a hard hi-hat.
  expect heard(tab) == "C2 C2 F♯2 F♯2"
}

test "every layer is heard, even when no loop is open" {
  tab = open_tab("/")
  tab.click("With chords")
  for name in ["Rooftop Heartbeat", "Tundra Pump"] {
    tab.click("Star {name}")
    tab.click("Layer {name}")
  }

  // No pad is this busy.
  tab.click("Pad")
  tab.type("Least busy", "8")
  tab.click("Play")
  expect tab.count(css("h2")) == 0 and heard(tab) == "A1 C2"

  // The meter names a kick C2, and a hi-hat F♯2.
  tab.click("Drums")
  tab.click("Lunar Backbeat")
  expect heard(tab) == "A1 C2 C2 F♯2"
}
