import test_tabs { css, open_tab }
import ../page_steps { heard, open_figures, paste_chords }

with test_tabs

test "a pick from storage can't shift a drum loop, or take a loop past a limit" {
  tab = open_tab("/")
  versions = [
    `[120,{"feel":"normal","shift":2}]`,  // Only this one is allowed.
    `[685,{"feel":"normal","shift":2}]`,
    `[99,{"feel":"double","shift":4}]`,
    `[121,{"feel":"half","shift":0}]`,
  ]
  chords = "Am Am Am Am F F F F C C C C G G G G"
  tab.store(:local, "picks", `{"chords":"` + chords + `","versions":[` + versions.join(",") + `]}`)
  tab.store(:local, "finalists", `{"ids":[120, 685, 99, 121]}`)
  tab.reload()
  for (name, version) in [
    ("Cedar Offbeat", "−4.0% speed · +2 st"),
    ("Tundra Pump", "Double time · +1.1% speed · −2 st"),
    ("Sunday Offbeat", "−5.9% speed · +3 st"),
    ("Lunar Backbeat", "0.0% speed"),
  ] {
    tab.click("Hear {name}")
    expect tab.texts(css("hgroup b")) == [version]
  }

  // These are the kick and the hi-hat, as they were written.
  tab.click("With chords")
  expect heard(tab) == "C2 F♯2" and tab.count(css(".version")) == 1
}

test "a pick that was saved without a kind is as written, and a drum's is never recut" {
  set_time_limit(120s)
  tab = open_tab("/")
  chords = "Am Am Am Am F F F F C C C C G G G G"
  versions = `[[120,{"feel":"normal","shift":2}],[685,{"feel":"normal","shift":0,"is_recut":true}]]`
  tab.store(
    :local,
    "picks",
    each(
      `{"chords":"` + chords + `","versions":` + versions + `}`,
      `{"stet_version":2,"by_chords":{"` + chords + `":` + versions + `}}`,
    ),
  )
  tab.reload()
  tab.click("Allow recutting")
  tab.click("Cedar Offbeat")
  expect tab.texts(css("hgroup b")) == ["−4.0% speed · +2 st"]
  tab.click("Drums")
  tab.click("Lunar Backbeat")
  expect tab.texts(css("hgroup b")) == ["0.0% speed"]
}

test "picks that were saved by their chords' spelling come back over any spelling" {
  set_time_limit(120s)
  tab = open_tab("/")
  flats = `"Bbm Bbm Bbm Bbm Gb Gb Gb Gb Db Db Db Db Ab Ab Ab Ab":[[105,{"feel":"normal","shift":1,"is_recut":false}]]`
  sharps = `"A#m A#m A#m A#m F# F# F# F# C# C# C# C# G# G# G# G#":[[120,{"feel":"normal","shift":2,"is_recut":false}]]`
  tab.store(:local, "picks", `{"stet_version":2,"by_chords":{` + flats + "," + sharps + "}}")
  for chords in ["Bbm Gb Db Ab", "A#m F# C# G#"] {
    paste_chords(tab, chords)
    tab.reload()
    tab.click("Cedar Offbeat")
    expect open_figures(tab).ends_with("+2 st, your pick")
    tab.click("Gravel Octaves")
    expect open_figures(tab) == "75, No clashes, +1 st, your pick"

    // This saves them all again.
    tab.click("Star Marble Slap")
  }
}

test "picks are read and written under each beat's root, bass note and notes from C up" {
  set_time_limit(120s)
  beats = ["[0,4,[0,4,7]]", "[7,7,[2,5,7,11]]"].flat_map(beat => List.filled(4, beat)).join(",")
  entry = `[[` + beats + `],[[99,{"feel":"double","shift":2,"is_recut":false}]]]`
  saved = `{"stet_version":3,"by_chords":[` + entry + `]}`
  tab = open_tab("/")
  tab.store(:local, "picks", saved)
  paste_chords(tab, "C/E | G7")
  tab.reload()
  tab.type("Least busy", "16")
  tab.click("Tundra Pump")
  expect open_figures(tab).ends_with("+2 st, your pick")

  tab.click(css(".version[aria-label^='Double time, +1 st']"))
  expect tab.stored(:local, "picks") == saved.replace(`"shift":2`, `"shift":1`)
}
