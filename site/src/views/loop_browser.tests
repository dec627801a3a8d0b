import test_tabs { css, open_tab }
import ../library/catalog
import ../page_steps { open_row }

with test_tabs

test "with both limits at zero, only loops at the song's tempo, or half or twice it, are left" {
  tab = open_tab("/")
  tab.click("All")
  tab.type("Tempo", "180")
  tab.type("Stretch limit", "0")
  tab.type("Pitch limit", "0")
  expect Set.of(tab.texts(css("td .stretch"))) == Set.of(["0.0%"])
  expect Set.of(tab.texts(css("td .shift"))) == Set.of(["0 st"])
  count = catalog.generate().count(pattern => pattern.tempo is 90 | 180)
  expect tab.texts(css(".count")) == ["{count} of 800 loops"]

  tab.type("Tempo", "180.25")
  expect tab.is_visible("No loop reaches this tempo within the stretch limit. Raise it a little.")
}

test "the filters narrow the results, and can be cleared when they leave nothing" {
  tab = open_tab("/")
  tab.click("Pad")
  origins = tab.texts(css("td .origin"))
  expect origins.all(origin => origin.starts_with("Pad"))
  expect tab.texts(css(".filters [aria-pressed=true]")) == ["Pad {origins.size}"]
  expect tab.texts(css("td .clashes")).any(text => text != "No clashes")

  tab.click("Clash-free")
  expect Set.of(tab.texts(css("td .clashes"))) == Set.of(["No clashes"])

  tab.type("Least busy", "8")
  tab.click("Clear the filters")
  expect tab.value("Least busy") == "1" and not tab.is_checked("Clash-free")

  tab.type("Least busy", "7")
  tab.type("Most busy", "8")
  expect Set.of(tab.texts(css("td .hits"))) == Set.of(["7", "8"])
}

test "stretches and shifts sort by their size, whichever way they go" {
  tab = open_tab("/")
  tab.click(css("th button", text: "Stretch"))
  expect tab.texts(css("td .stretch"))[0] == "0.0%"
  tab.click(css("th button", text: "Pitch"))
  expect tab.texts(css("td .shift"))[0] == "0 st"
}

test "the page searches with just the tempo and the limits that were entered" {
  tab = open_tab("/")
  tab.click("Tundra Pump")
  tab.click("All")

  // Tundra Pump is at 190, so a stretch of 50% lets it reach 120 in two feels.
  for (tempo, stretch, shift, feels) in [(97, 3, 1, 1), (171, 12, 5, 1), (120, 50, 6, 2)] {
    tab.type("Tempo", "{tempo}")
    tab.type("Stretch limit", "{stretch}")
    tab.type("Pitch limit", "{shift}")
    count = catalog.generate().count(pattern => [50, 100, 200].any(percent => {
      pattern.tempo * (100 - stretch) <= tempo * percent <= pattern.tempo * (100 + stretch)
    }))

    expect tab.texts(css(".count")) == ["{count} of 800 loops"]
    expect tab.count(css(".version")) == feels * (2 * shift + 1)
  }
}

test "an offbeat line's clashes show in its row and its roll, and Clash-free hides it" {
  tab = open_tab("/")
  tab.type("Tempo", "117")
  figures = css("{open_row} :is(.points, .clashes, .shift)")
  tab.click("Basement Offbeat")
  expect tab.texts(figures) == ["93", "No clashes", "+3 st"]
  tab.click("Rooftop Offbeat")
  expect tab.texts(figures) == ["50", "2 clashes", "−1 st"]
  expect tab.count(css("{open_row} .lamps .is-clash")) == 2
  expect tab.texts(css("[aria-label='Bar 3'] .verdicts span")) == ["✕ D", "✕ D"]
  expect tab.count(css(".note.is-clash")) == 2

  tab.click("Clash-free")
  names = tab.texts(css(".row-link"))
  expect names.has("Basement Offbeat") and not names.has("Rooftop Offbeat")
}

test "an offbeat line's best version is the one whose stand-ins clash least" {
  tab = open_tab("/")
  tab.type("Tempo", "100")
  tab.type("Chords", "D C G G")
  tab.click("Velvet Offbeat")
  expect tab.texts(css(".version")) == ["4", "8", "6", "6", "8", "2", "8"]
  expect tab.texts(css("{open_row} :is(.points, .shift)")) == ["52", "+2 st"]
}

test "no bass line gets through the blues without a clash" {
  tab = open_tab("/")
  tab.click("Blues")
  tab.click("Clash-free")
  expect tab.is_visible("No loop within your limits passes these filters.")
}

test "the list offers recutting when no bass is clash-free, until it's turned on" {
  set_time_limit(120s)
  tab = open_tab("/")
  leader = css("tbody {open_row} :is(.row-link, .points)")
  expect not tab.is_visible("Turn on recutting")
  tab.type("Tempo", "100")
  tab.type("Chords", "D C G G")
  expect tab.texts(leader) == ["Slate Octaves", "61"] and tab.is_visible("Turn on recutting")
  expect tab.texts(css(".count")) == ["64 of 800 loops"]
  tab.click("Drums")
  expect not tab.is_visible("Turn on recutting")

  tab.click("Bass")
  tab.click("Clash-free")
  expect tab.texts(css(".count")) == ["0 of 800 loops"]
  tab.click("Turn on recutting")
  expect tab.is_checked("Allow recutting") and not tab.is_visible("Turn on recutting")
  expect tab.texts(css(".count")) == ["53 of 800 loops"]
  expect tab.texts(leader) == ["Velvet Tresillo", "96"]
  expect tab.texts(css(".sources b")) == ["4", "2", "3", "1"]

  // The keys still work, though the button that had the focus has gone.
  tab.press("s")
  expect tab.texts(css(".hear b")) == ["Velvet Tresillo"]

  tab.reload()
  tab.click("Clash-free")
  tab.type("Pitch limit", "0")
  expect tab.texts(css(".count")) == ["24 of 800 loops"]

  // No bar of any bass line suits these chords, but there's nothing left to offer.
  tab.type("Chords", "C Db D Eb E F")
  expect tab.texts(css(".count")) == ["0 of 800 loops"] and not tab.is_visible("Turn on recutting")
}
