import test_tabs { css, open_tab }
import ../library/catalog

with test_tabs

test "with both limits at zero, only loops at the song's tempo, or half or twice it, are left" {
  tab = open_tab("/")
  tab.click("All")
  tab.type("Tempo", "180")
  tab.type("Stretch limit", "0")
  tab.type("Pitch limit", "0")
  expect Set.of(tab.texts(css("td .stretch"))) == Set.of(["0.0%"])
  expect Set.of(tab.texts(css("td .shift"))) == Set.of(["0 st"])
  count = catalog.generate().count(pattern => pattern.tempo is 90 | 180)
  expect tab.texts(css(".count")) == ["{count} of 800 loops"]

  tab.type("Tempo", "180.25")
  expect tab.is_visible("No loop reaches this tempo within the stretch limit. Raise it a little.")
}

test "the filters narrow the results, and can be cleared when they leave nothing" {
  tab = open_tab("/")
  tab.click("Pad")
  origins = tab.texts(css("td .origin"))
  expect origins.all(origin => origin.starts_with("Pad"))
  expect tab.texts(css(".filters [aria-pressed=true]")) == ["Pad {origins.size}"]
  expect tab.texts(css("td .clashes")).any(text => text != "No clashes")

  tab.click("Clash-free")
  expect Set.of(tab.texts(css("td .clashes"))) == Set.of(["No clashes"])

  tab.type("Least busy", "8")
  tab.click("Clear the filters")
  expect tab.value("Least busy") == "1" and not tab.is_checked("Clash-free")

  tab.type("Least busy", "7")
  tab.type("Most busy", "8")
  expect Set.of(tab.texts(css("td .hits"))) == Set.of(["7", "8"])
}

test "stretches and shifts sort by their size, whichever way they go" {
  tab = open_tab("/")
  tab.click(css("th button", text: "Stretch"))
  expect tab.texts(css("td .stretch"))[0] == "0.0%"
  tab.click(css("th button", text: "Pitch"))
  expect tab.texts(css("td .shift"))[0] == "0 st"
}

test "the page searches with just the tempo and the limits that were entered" {
  tab = open_tab("/")
  tab.click("Tundra Pump")
  tab.click("All")

  // Tundra Pump is at 190, so a stretch of 50% lets it reach 120 in two feels.
  for (tempo, stretch, shift, feels) in [(97, 3, 1, 1), (171, 12, 5, 1), (120, 50, 6, 2)] {
    tab.type("Tempo", "{tempo}")
    tab.type("Stretch limit", "{stretch}")
    tab.type("Pitch limit", "{shift}")
    count = catalog.generate().count(pattern => [50, 100, 200].any(percent => {
      pattern.tempo * (100 - stretch) <= tempo * percent <= pattern.tempo * (100 + stretch)
    }))

    expect tab.texts(css(".count")) == ["{count} of 800 loops"]
    expect tab.count(css(".version")) == feels * (2 * shift + 1)
  }
}
