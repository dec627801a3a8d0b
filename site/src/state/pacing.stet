// Lets the page take keys and draw during long work.

const slice = 50ms

var last_pause = Clock.monotonic()

// The first call after a quiet spell waits too, so keys that are queued come before the work.
pub fn give_way() {
  if Clock.monotonic() - @last_pause < slice { return }
  await sleep(0s)
  @last_pause = Clock.monotonic()
}
