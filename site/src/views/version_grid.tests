import random
import test_tabs { css, open_tab, wait }
import ../page_steps { heard }

with test_tabs

test "the grid counts each version's clashes, and the sheet adds up to the score" {
  tab = open_tab("/")

  // The roots are B, G, D and A. Shifted by +1 they're the third of Am, and then three wrong notes.
  // By +2 they're a wrong note, and then the thirds of F, C and G.
  expect tab.texts(css(".version")) == ["8", "0", "8", "8", "6", "2", "8"]
  expect tab.texts(css(".versions .feel"))
    == ["Half time −74.7%", "Normal −49.5%", "Double time +1.1%"]
  expect tab.texts(css(".score-sheet dl > div")) == [
    "Clashes 0 of 8 costs 0", "Off chord 10% costs 3", "Off key 0% costs 0",
    "Roots missed 0% costs 0", "Shift −2 st costs 2", "Stretch +1.1% costs 1",
  ]
}

test "the keyboard can find out what a line of the sheet means" {
  tab = open_tab("/")

  // The sheet is in view at this size. A Tab that scrolls the panel also dismisses the tooltip.
  tab.resize(1440, 900)
  tab.focus("Double time, +3 st: 8 clashes")
  tab.press("tab")
  wait(1s)
  expect tab.is_visible("Strong beats on which a note clashes with the chord")
}

test "a picked version is the one that's scored and heard, while the limits allow it" {
  tab = open_tab("/")
  tab.click("With chords")
  tab.click("Double time, +2 st: 2 clashes")
  tab.click("Play")
  expect heard(tab) == "C♯2" and tab.texts(css(".verdicts .is-clash")) == ["✕ C♯", "✕ C♯"]
  tab.type("Least busy", "16")
  expect tab.texts(css("tr:has(.picked) :is(.clashes, .shift)")) == ["2 clashes", "+2 st"]

  tab.type("Pitch limit", "1")
  expect heard(tab) == "C2" and tab.is_visible("Back to the best")
  tab.type("Pitch limit", "2")
  expect heard(tab) == "C♯2"
  tab.click("Back to the best")
  expect heard(tab) == "A1"
}

test "a pick doesn't carry over to other chords" {
  set_time_limit(120s)
  tab = open_tab("/")
  tab.click("Double time, +2 st: 2 clashes")
  tab.type("Chords", "Bm G D A")
  expect tab.texts(css("hgroup b")) == ["Double time · +1.1% speed · 0 st"]
}

test "a pick for the verse is still there after one for the chorus" {
  set_time_limit(120s)
  tab = open_tab("/")
  tab.click("Double time, +2 st: 2 clashes")
  tab.type("Chords", "Bm G D A")
  tab.click("Double time, +1 st: 8 clashes")
  tab.type("Chords", "Am F C G")
  expect tab.texts(css("hgroup b")) == ["Double time · +1.1% speed · +2 st"]
}

test "a pick in one tab doesn't erase another tab's" {
  set_time_limit(120s)
  (first, second) = (open_tab("/"), open_tab("/"))
  first.click("Star this loop")
  first.click("Double time, +2 st: 2 clashes")
  second.click("Cedar Offbeat")
  second.click("Normal, +2 st: 6 clashes")
  first.reload()
  first.click("Hear Tundra Pump")
  expect first.texts(css("hgroup b")) == ["Double time · +1.1% speed · +2 st"]
}

test "a pick lasts until it's changed, whatever is done to other loops, chords or tabs" {
  set_time_limit(360s)
  tabs = [open_tab("/"), open_tab("/")]
  (sections, names) = (["Am F C G", "Bm G D A"], ["Tundra Pump", "Cedar Offbeat"])
  for name in names { tabs[0].click("Star {name}") }

  var rng = random.new(each(1, 2)), picked = Map<(Text, Text), List<Text>>()
  for _ in 0..12 {
    (tab, chords, name) = (tabs[rng.below(2)], sections[rng.below(2)], names[rng.below(2)])
    if rng.chance(0.3) { tab.reload() }
    tab.type("Chords", chords)
    tab.click("Hear {name}")
    tab.press("space")
    if picked.get((chords, name)) is some(version) { expect tab.texts(css("hgroup b")) == version }
    tab.click(css(".version[aria-label*=', +{1 + rng.below(3)} st']"))
    picked[(chords, name)] = tab.texts(css("hgroup b"))
  }
}

test "each loop keeps its own pick, and is heard as that in a layer" {
  tab = open_tab("/")
  tab.click("With chords")
  tab.click("Double time, +2 st: 2 clashes")
  tab.click("Star this loop")
  tab.click("Layer Tundra Pump")
  tab.click("Audition Cedar Offbeat")
  tab.click("Normal, +2 st: 6 clashes")

  // Cedar Offbeat begins with a rest.
  expect heard(tab) == "C♯2" and tab.texts(css("hgroup b")) == ["−4.0% speed · +2 st"]
}

test "a pick from storage can't shift a drum loop, or take a loop past a limit" {
  tab = open_tab("/")
  versions = [
    `[120,{"feel":"normal","shift":2}]`,  // Only this one is allowed.
    `[685,{"feel":"normal","shift":2}]`,
    `[99,{"feel":"double","shift":4}]`,
    `[121,{"feel":"half","shift":0}]`,
  ]
  chords = "Am Am Am Am F F F F C C C C G G G G"
  tab.store(:local, "picks", `{"chords":"` + chords + `","versions":[` + versions.join(",") + `]}`)
  tab.store(:local, "finalists", `{"ids":[120, 685, 99, 121]}`)
  tab.reload()
  for (name, version) in [
    ("Cedar Offbeat", "−4.0% speed · +2 st"),
    ("Tundra Pump", "Double time · +1.1% speed · −2 st"),
    ("Sunday Offbeat", "−5.9% speed · +3 st"),
    ("Lunar Backbeat", "0.0% speed"),
  ] {
    tab.click("Hear {name}")
    expect tab.texts(css("hgroup b")) == [version]
  }

  // These are the kick and the hi-hat, as they were written.
  tab.click("With chords")
  expect heard(tab) == "C2 F♯2" and tab.count(css(".version")) == 1
}

test "the grid has both kinds while recutting is allowed, except for drums" {
  set_time_limit(120s)
  tab = open_tab("/")
  tab.type("Tempo", "100")
  tab.type("Chords", "D C G G")
  tab.click("Velvet Tresillo")
  expect tab.texts(css(".version")).join(" ") == "7 7 6 3 8 5 8"
  tab.click("Allow recutting")
  expect tab.texts(css(".version")).join(" ") == "7 7 6 3 8 5 8 2 4 2 0 8 1 7"
  expect tab.texts(css(".versions h3")) == ["14 versions tried"]
  tab.press("v")
  expect tab.is_focused("Normal, recut, 0 st: No clashes")

  tab.click("Normal, 0 st: 3 clashes")
  expect tab.texts(css("hgroup b")) == ["+2.0% speed · 0 st"]
  expect tab.texts(css(".version[aria-pressed=true]")) == ["3"]

  tab.click("Drums")
  tab.click("Lunar Backbeat")
  expect tab.count(css(".version")) == 1 and tab.count(css(".versions .feel")) == 3
}

test "a pick that was saved without a kind is as written, and a drum's is never recut" {
  set_time_limit(120s)
  tab = open_tab("/")
  chords = "Am Am Am Am F F F F C C C C G G G G"
  versions = `[[120,{"feel":"normal","shift":2}],[685,{"feel":"normal","shift":0,"is_recut":true}]]`
  tab.store(
    :local,
    "picks",
    each(
      `{"chords":"` + chords + `","versions":` + versions + `}`,
      `{"stet_version":2,"by_chords":{"` + chords + `":` + versions + `}}`,
    ),
  )
  tab.reload()
  tab.click("Allow recutting")
  tab.click("Cedar Offbeat")
  expect tab.texts(css("hgroup b")) == ["−4.0% speed · +2 st"]
  tab.click("Drums")
  tab.click("Lunar Backbeat")
  expect tab.texts(css("hgroup b")) == ["0.0% speed"]
}
