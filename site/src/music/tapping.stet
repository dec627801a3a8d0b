// Finds a tempo from taps on a button.
import ./songs { Tempo }

// A longer gap than this would be slower than any tempo, so it begins a new count.
const longest_gap = 2s
const taps_kept = 8

// Each time is counted from when the page was opened.
pub type Tapper { times: List<Duration> }

pub fn Tapper.new() -> Tapper { Tapper { times: [] } }

// Returns the average tempo of the latest taps, to the nearest whole number.
pub fn Tapper.tap(edit self, time: Duration) -> Tempo? {
  if @times.last() is some(last) and time - last > longest_gap { @times.clear() }
  if @times.size == taps_kept { _ = @times.remove(0) }
  @times.push(time)

  elapsed = (time - @times[0]).ms()
  if elapsed <= 0 { return none }
  beats_a_minute = (60_000 * (@times.size - 1) + elapsed / 2) / elapsed
  Tempo.of(songs.Bpm.units(100 * beats_a_minute))
}
