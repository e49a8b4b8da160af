// Whether this tab has had the news of what other tabs have saved.
//
// A tab reads its own copy of storage, which the browser updates only while the tab is running.
// When a stalled tab wakes, its timers and clicks can come first, and nothing that they read shows
// that the copy is old. So a tab trusts its copy only if it has lately been seen to run.
import tab

pub const short_pause = 50ms
const pause_after_stall = 250ms
const check_interval = 150ms
const trusted_for = 500ms

var caught_up_at = Clock.monotonic()
pub var changes_heard = 0

pub fn note_change() { @changes_heard += 1 }

pub fn is_recent() -> Bool { Clock.monotonic() - @caught_up_at < trusted_for }

// Waits for a pause that ends on time and brings no news, which shows that none is left to come.
pub fn catch_up() {
  var pause = if is_recent() { short_pause } else { pause_after_stall }
  loop {
    (began, heard) = (Clock.monotonic(), @changes_heard)
    await sleep(pause)

    // In a hidden tab or on a slow device every timer is late, and only a longer pause will do.
    is_late = Clock.monotonic() - began >= pause * 2
    if is_late { pause = pause * 2 } else if @changes_heard == heard { break }
  }

  @caught_up_at = Clock.monotonic()
}

// This lets your choices take effect at once, unless the tab has stalled.
task keep_up {
  run while tab.visible

  loop {
    await catch_up()
    await sleep(check_interval)
  }
}
