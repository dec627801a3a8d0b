import test_tabs { css, open_tab, wait }

with test_tabs

test "the grid counts each version's clashes, and the sheet adds up to the score" {
  tab = open_tab("/")

  // The roots are B, G, D and A. Shifted by +1 they're the third of Am, and then three wrong notes.
  // By +2 they're a wrong note, and then the thirds of F, C and G.
  expect tab.texts(css(".version")) == ["8", "0", "8", "8", "6", "2", "8"]
  expect tab.texts(css(".versions .feel"))
    == ["Half time −74.7%", "Normal −49.5%", "Double time +1.1%"]
  expect tab.texts(css(".score-sheet dl > div")) == [
    "Clashes 0 of 8 costs 0", "Off chord 10% costs 3", "Off key 0% costs 0",
    "Roots missed 0% costs 0", "Shift −2 st costs 2", "Stretch +1.1% costs 1",
  ]
}

test "the keyboard can find out what a line of the sheet means" {
  tab = open_tab("/")

  // The sheet is in view at this size. A Tab that scrolls the panel also dismisses the tooltip.
  tab.resize(1440, 900)
  tab.focus("Double time, +3 st: 8 clashes")
  tab.press("tab")
  wait(1s)
  expect tab.is_visible("Strong beats on which a note clashes with the chord")
}

test "the grid has both kinds while recutting is allowed, except for drums" {
  set_time_limit(120s)
  tab = open_tab("/")
  tab.type("Tempo", "100")
  tab.type("Chords", "D C G G")
  tab.click("Velvet Tresillo")
  expect tab.texts(css(".version")).join(" ") == "7 7 6 3 8 5 8"
  tab.click("Allow recutting")
  expect tab.texts(css(".version")).join(" ") == "7 7 6 3 8 5 8 2 4 2 0 8 1 7"
  expect tab.texts(css(".versions h3")) == ["14 versions tried"]
  tab.press("v")
  expect tab.is_focused("Normal, recut, 0 st: No clashes")

  tab.click("Normal, 0 st: 3 clashes")
  expect tab.texts(css("hgroup b")) == ["+2.0% speed · 0 st"]
  expect tab.texts(css(".version[aria-pressed=true]")) == ["3"]

  tab.click("Drums")
  tab.click("Lunar Backbeat")
  expect tab.count(css(".version")) == 1 and tab.count(css(".versions .feel")) == 3
}
