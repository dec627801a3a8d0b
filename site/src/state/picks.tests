import random
import test_tabs { css, open_tab }
import ../page_steps { heard, open_and_star, open_figures, open_row, paste_chords }

with test_tabs

// Making a pick.

test "a picked version is the one that's scored and heard, while the limits allow it" {
  tab = open_tab("/")
  tab.click("With chords")
  tab.click("Double time, +2 st: 2 clashes")
  tab.click("Play")
  expect heard(tab) == "C♯2" and tab.texts(css(".verdicts .is-clash")) == ["✕ C♯", "✕ C♯"]
  tab.type("Least busy", "16")
  expect tab.texts(css("tr:has(.picked) :is(.clashes, .shift)")) == ["2 clashes", "+2 st"]

  tab.type("Pitch limit", "1")
  expect heard(tab) == "C2" and tab.is_visible("Back to the best")
  tab.type("Pitch limit", "2")
  expect heard(tab) == "C♯2"
  tab.click("Back to the best")
  expect heard(tab) == "A1"
}

test "each loop keeps its own pick, and is heard as that in a layer" {
  tab = open_tab("/")
  tab.click("With chords")
  tab.click("Double time, +2 st: 2 clashes")
  tab.click("Star this loop")
  tab.click("Layer Tundra Pump")
  tab.click("Audition Cedar Offbeat")
  tab.click("Normal, +2 st: 6 clashes")

  // Cedar Offbeat begins with a rest.
  expect heard(tab) == "C♯2" and tab.texts(css("hgroup b")) == ["−4.0% speed · +2 st"]
}

test "a wider limit doesn't move a finalist from the version that was starred" {
  set_time_limit(120s)
  tab = open_tab("/")
  figures = css("{open_row} :is(.points, .shift, .picked)")
  tab.click("Gravel Octaves")
  expect tab.texts(figures) == ["76", "0 st"]
  tab.click("Star Gravel Octaves")
  tab.type("Pitch limit", "6")
  expect tab.texts(figures) == ["76", "0 st", "your pick"]

  tab.reload()
  tab.click("Gravel Octaves")
  expect tab.texts(figures) == ["76", "0 st", "your pick"]
  expect tab.texts(css("hgroup b"))[0].ends_with(" · 0 st")
  tab.click("Download MIDI")
  expect tab.downloads().map(file => file.name) == ["Gravel Octaves, 96 BPM, 0 st.mid"]

  tab.click("Back to the best")
  expect tab.texts(figures) == ["87", "−4 st"]
}

test "however a version was settled on, it stays wherever the limits and the tempo allow it" {
  set_time_limit(360s)
  tab = open_tab("/")
  open_version = css(".version[aria-pressed=true]")

  // This one is a finalist already, from other chords.
  tab.type("Chords", "C")
  tab.click("Star Honey Gallop")
  tab.type("Chords", "Am F C G")

  // Each of these has another best version at a pitch limit of 6.
  var settled = Map<Text, Text>()
  for way, name in ["Gravel Octaves", "Honey Pump", "Velvet Tresillo", "Honey Gallop"] {
    tab.click(name)
    settled[name] = tab.attribute(open_version, "aria-label") else panic("it has a label")
    match way {
      0 => tab.click("Star {name}")
      1 => tab.click("Star this loop")
      2 => tab.press("s")
      else => tab.click(open_version)
    }
  }

  // These loops can reach every one of the tempos, in one feel or in two.
  var rng = random.new(1), checks = 0
  speeds = [(96, 8), (99, 12), (130, 50), (192, 8)]
  drawn = rng.sample([0, 1, 2, 3, 4, 5, 6], 7).map(shift => (speeds[rng.below(4)], shift))
  for ((tempo, stretch), shift) in drawn + [((96, 8), 6)] {
    tab.type("Tempo", "{tempo}")
    tab.type("Stretch limit", "{stretch}")
    tab.type("Pitch limit", "{shift}")
    for name, label in settled {
      tab.click("Hear {name}")
      tab.press("space")
      if tab.count(css(".version[aria-label='{label}']")) == 0 { continue }
      expect (name, tab.attribute(open_version, "aria-label")) == (name, some(label))
      checks += 1
    }
  }

  expect checks >= 12
}

test "removing a star neither drops a pick nor makes one, and a star picks only for its chords" {
  set_time_limit(120s)
  tab = open_tab("/")
  shown = css("{open_row} :is(.shift, .picked)")
  tab.click("Gravel Octaves")
  tab.click("Star this loop")
  tab.type("Pitch limit", "6")
  tab.type("Chords", "Bm G D A")
  expect tab.texts(shown) == ["−2 st"] and not tab.is_visible("Back to the best")
  tab.click("Remove Gravel Octaves")
  expect tab.texts(shown) == ["−2 st"]

  tab.type("Chords", "Am F C G")
  for _ in 0..3 {
    expect tab.texts(shown) == ["0 st", "your pick"]
    tab.click("Star this loop")
  }
}

// Picks that are ruled out.

test "a card says when its pick is ruled out, and the pick returns once it's allowed" {
  set_time_limit(120s)
  tab = open_tab("/")
  tab.click("Gravel Octaves")
  tab.click("Star this loop")
  tab.type("Pitch limit", "6")
  tab.click("Back to the best")
  expect not tab.is_visible("Back to the best")
  tab.click("Normal, −4 st: No clashes")
  expect tab.has_text(css(".versions header"), "This is your pick. Back to the best")

  shown = css("{open_row} :is(.shift, .picked), .hear small")
  tab.type("Pitch limit", "3")
  expect tab.texts(shown) == ["0 st", "76 · No clashes · Not the version you picked"]
  expect tab.has_text(css(".versions header"), "Nor is your pick. Back to the best")
  tab.type("Pitch limit", "4")
  expect tab.texts(shown) == ["−4 st", "your pick", "87 · No clashes"]

  // At half the tempo, it's only within reach in double time.
  tab.type("Tempo", "48")
  expect tab.is_visible("Not the version you picked")
  tab.click("Back to the best")
  expect not tab.is_visible("Not the version you picked")
  tab.type("Tempo", "96")
  expect tab.texts(shown) == ["−4 st", "87 · No clashes"]
}

test "a pick keeps its kind, and a recut one is ruled out while the switch is off" {
  set_time_limit(120s)
  tab = open_tab("/")
  shown = css("{open_row} :is(.recut, .shift, .picked), .hear small")
  tab.click("With chords")
  tab.click("Gravel Octaves")
  tab.click("Star this loop")
  tab.click("Allow recutting")
  expect tab.texts(shown) == ["0 st", "your pick", "76 · No clashes"]
  tab.click("Back to the best")
  expect tab.texts(shown) == ["Recut", "−2 st", "81 · No clashes · Recut"]
  expect tab.texts(css(".sources b")) == ["4", "4", "2", "2"]

  tab.click("Normal, recut, +3 st: No clashes")
  picked: List<Text> = ["Recut", "+3 st", "your pick", "80 · No clashes · Recut"]
  tab.click("Play")
  expect tab.texts(shown) == picked and heard(tab) == "C2"
  tab.click("Allow recutting")
  expect tab.texts(shown) == ["0 st", "76 · No clashes · Not the version you picked"]
  expect heard(tab) == "E2" and tab.count(css(".recut")) == 0

  tab.reload()
  tab.click("Allow recutting")
  tab.click("Gravel Octaves")
  expect tab.texts(shown) == picked
}

test "a star replaces a pick that's ruled out with the version that's shown" {
  set_time_limit(120s)
  tab = open_tab("/")
  tab.click("Gravel Octaves")
  tab.click("Normal, −3 st: 8 clashes")
  tab.type("Pitch limit", "2")
  tab.click("Star this loop")
  tab.type("Pitch limit", "3")
  expect open_figures(tab) == "76, No clashes, 0 st, your pick"
}

// Other chords, and other tabs.

test "a pick doesn't carry over to other chords" {
  set_time_limit(120s)
  tab = open_tab("/")
  tab.click("Double time, +2 st: 2 clashes")
  tab.type("Chords", "Bm G D A")
  expect tab.texts(css("hgroup b")) == ["Double time · +1.1% speed · 0 st"]
}

test "a pick for the verse is still there after one for the chorus" {
  set_time_limit(120s)
  tab = open_tab("/")
  tab.click("Double time, +2 st: 2 clashes")
  tab.type("Chords", "Bm G D A")
  tab.click("Double time, +1 st: 8 clashes")
  tab.type("Chords", "Am F C G")
  expect tab.texts(css("hgroup b")) == ["Double time · +1.1% speed · +2 st"]
}

test "a pick stays when its chords are respelled, and is dropped for every spelling at once" {
  set_time_limit(120s)
  tab = open_tab("/")
  open_and_star(tab, "Gravel Octaves")
  tab.click("Key up")
  for chords in ["Bbm Gb Db Ab", "A#m F# C# G#", "Bbmin Gb Db Ab"] {
    paste_chords(tab, chords)
    expect open_figures(tab) == "75, No clashes, +1 st, your pick"
  }

  paste_chords(tab, "Bbm7 Gb Db Ab")
  expect open_figures(tab).ends_with("−3 st")
  paste_chords(tab, "A#m F# C# G#")
  tab.click("Back to the best")
  paste_chords(tab, "Bbm Gb Db Ab")
  expect open_figures(tab) == "88, No clashes, −3 st"
}

test "two spellings of a chord in one bar share a pick with one, though a recut is cut between" {
  set_time_limit(120s)
  tab = open_tab("/")
  tab.type("Tempo", "100")
  paste_chords(tab, "C# Db | F#")
  for button in ["Allow recutting", "Lantern Anchor", "Normal, recut, +2 st: No clashes"] {
    tab.click(button)
  }

  for (chords, bars) in [("C# Db | F#", "1 1 2 1 1 4"), ("C# C# | F#", "1 2 1 4")] {
    paste_chords(tab, chords)
    expect open_figures(tab) == "Recut, 94, No clashes, +2 st, your pick"
    expect tab.texts(css(".sources b")).join(" ") == bars
  }
}

test "a pick in one tab doesn't erase another tab's" {
  set_time_limit(120s)
  (first, second) = (open_tab("/"), open_tab("/"))
  first.click("Star this loop")
  first.click("Double time, +2 st: 2 clashes")
  second.click("Cedar Offbeat")
  second.click("Normal, +2 st: 6 clashes")
  first.reload()
  first.click("Hear Tundra Pump")
  expect first.texts(css("hgroup b")) == ["Double time · +1.1% speed · +2 st"]
}

test "a pick lasts until it's changed, whatever is done to other loops, chords or tabs" {
  set_time_limit(360s)
  tabs = [open_tab("/"), open_tab("/")]
  (sections, names) = (["Am F C G", "Bm G D A"], ["Tundra Pump", "Cedar Offbeat"])
  for name in names { tabs[0].click("Star {name}") }

  var rng = random.new(each(1, 2)), picked = Map<(Text, Text), List<Text>>()
  for _ in 0..12 {
    (tab, chords, name) = (tabs[rng.below(2)], sections[rng.below(2)], names[rng.below(2)])
    if rng.chance(0.3) { tab.reload() }
    tab.type("Chords", chords)
    tab.click("Hear {name}")
    tab.press("space")
    if picked.get((chords, name)) is some(version) { expect tab.texts(css("hgroup b")) == version }
    tab.click(css(".version[aria-label*=', +{1 + rng.below(3)} st']"))
    picked[(chords, name)] = tab.texts(css("hgroup b"))
  }
}

// Carrying picks to another key.

test "a pick goes with the key and is saved, and the old chords keep theirs" {
  set_time_limit(120s)
  tab = open_tab("/")
  open_and_star(tab, "Gravel Octaves")
  expect open_figures(tab) == "76, No clashes, 0 st, your pick"
  tab.click("Key up")
  expect open_figures(tab) == "75, No clashes, +1 st, your pick"
  tab.reload()
  tab.click("Gravel Octaves")
  expect tab.value("Chords") == "Bbm Gb Db Ab"
  expect open_figures(tab) == "75, No clashes, +1 st, your pick"
  tab.click("Back to the best")
  expect open_figures(tab) == "88, No clashes, −3 st"
  tab.type("Chords", "Am F C G")
  expect open_figures(tab) == "76, No clashes, 0 st, your pick"
}

test "typing carries no pick over, and a carried pick replaces the one that was there" {
  set_time_limit(120s)
  tab = open_tab("/")
  open_and_star(tab, "Gravel Octaves")
  tab.type("Chords", "Bbm Gb Db Ab")
  expect open_figures(tab) == "88, No clashes, −3 st"
  tab.click("Normal, −3 st: No clashes")
  expect open_figures(tab) == "88, No clashes, −3 st, your pick"
  tab.type("Chords", "Am F C G")
  tab.click("Key up")
  expect open_figures(tab) == "75, No clashes, +1 st, your pick"
}

test "a pick keeps its feel and its kind, there and back" {
  set_time_limit(120s)
  tab = open_tab("/")
  tab.click("Allow recutting")
  open_and_star(tab, "Marble Anchor")
  for (button, fit, shift) in [("Key down", 93, "0"), ("Key up", 91, "+2")] {
    for _ in 0..2 { tab.click(button) }
    expect open_figures(tab) == "Recut, {fit}, No clashes, {shift} st, your pick"
    expect tab.texts(css("hgroup b"))[0].starts_with("Double time")
  }
}

test "a pick that's carried past the pitch limit is ruled out, and comes back with the key" {
  set_time_limit(120s)
  tab = open_tab("/")
  open_and_star(tab, "Juniper Octaves")
  tab.click("Key down")
  expect tab.is_visible("Not the version you picked")
  tab.type("Pitch limit", "4")
  expect open_figures(tab) == "93, No clashes, −4 st, your pick"
  tab.type("Pitch limit", "3")
  tab.click("Key up")
  expect open_figures(tab) == "94, No clashes, −3 st, your pick"
}

test "a pick at six semitones changes octave, and comes back even to chords that are respelled" {
  set_time_limit(120s)
  tab = open_tab("/")
  tab.type("Pitch limit", "6")
  tab.click("Tundra Pump")
  paste_chords(tab, "e#m c♯ g# d#")
  (shift, away, moved, back) =
    each(("+6", "Key up", "−5", "Key down"), ("−6", "Key down", "+5", "Key up"))
  tab.click("Double time, {shift} st: No clashes")
  tab.click(away)
  expect open_figures(tab) == "91, No clashes, {moved} st, your pick"
  expect tab.has_text(css(".versions header"), "This is your pick.")
  tab.reload()
  tab.click("Tundra Pump")
  tab.click(back)
  expect tab.value("Chords") == "Fm Db Ab Eb"
  expect open_figures(tab) == "90, No clashes, {shift} st, your pick"
}

test "twelve presses bring back the chords and the pick" {
  set_time_limit(120s)
  tab = open_tab("/")
  open_and_star(tab, "Gravel Octaves")
  button = each("Key down", "Key up")
  for _ in 0..12 { tab.click(button) }
  expect tab.value("Chords") == "Am F C G"
    and open_figures(tab) == "76, No clashes, 0 st, your pick"
}

test "a move takes another tab's picks along, and leaves that tab's song and picks alone" {
  set_time_limit(120s)
  (first, second) = (open_tab("/"), open_tab("/"))
  open_and_star(first, "Gravel Octaves")
  second.click("Double time, +2 st: 2 clashes")
  first.click("Key up")
  expect second.value("Chords") == "Am F C G"
  expect second.texts(css("hgroup b")) == ["Double time · +1.1% speed · +2 st"]

  second.click("Key down")
  second.click("Gravel Octaves")
  expect open_figures(second) == "75, No clashes, −1 st, your pick"
  expect open_figures(first) == "75, No clashes, +1 st, your pick"
  first.type("Least busy", "16")
  first.click("Tundra Pump")
  expect first.texts(css("hgroup b")) == ["Double time · +1.1% speed · +3 st"]
}

test "a pick that was dropped comes back from the key that still has it" {
  set_time_limit(120s)
  tab = open_tab("/")
  open_and_star(tab, "Gravel Octaves")
  for button in ["Key up", "Back to the best"] { tab.click(button) }
  expect open_figures(tab) == "88, No clashes, −3 st"
  for button in ["Key down", "Key up"] { tab.click(button) }
  expect open_figures(tab) == "75, No clashes, +1 st, your pick"
}

test "a pick that's carried past the pitch limit replaces one that's allowed" {
  set_time_limit(120s)
  tab = open_tab("/")
  open_and_star(tab, "Gravel Octaves")
  for button in ["Key up", "Normal, −3 st: No clashes", "Key down"] { tab.click(button) }
  expect open_figures(tab) == "76, No clashes, 0 st"
  expect tab.has_text(css(".hear"), "Not the version you picked")
  tab.type("Pitch limit", "4")
  expect open_figures(tab) == "87, No clashes, −4 st, your pick"
}
