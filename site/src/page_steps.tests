// Steps and readings that the page's tests share.
import test_tabs { BrowserTab, css, wait }

// The selector of the open loop's row in the table.
pub const open_row = "tr:has([aria-current=true])"

// The open loop's kind, fit, clashes and shift, and whether that's a pick.
pub fn open_figures(tab: BrowserTab) -> Text {
  tab.texts(css("{open_row} :is(.recut, .points, .clashes, .shift, .picked)")).join(", ")
}

// What the hint says of chords that can be read, as in "4 bars, likely in A minor."
pub fn likely_key(tab: BrowserTab) -> Text { tab.texts(css("#chords-hint b"))[0] }

// A test's synthesizer stays on the first tick, and the meter shows the notes that it has there.
pub fn heard(tab: BrowserTab) -> Text {
  wait(200ms)
  tab.texts(css(".meter i")).join(" ")
}

// Replaces the chords in one change, where `type` would enter them a key at a time.
pub fn paste_chords(tab: BrowserTab, text: Str) {
  tab.press_in("Chords", "ctrl+a")
  tab.paste("Chords", text)
}

pub fn open_and_star(tab: BrowserTab, name: Str) {
  tab.click(name)
  tab.click("Star this loop")
}
