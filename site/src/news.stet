// Whether this tab has had the news of what other tabs have saved.
//
// A tab reads its own copy of storage, which the browser updates only while the tab is running.
// When a stalled tab wakes, its timers and clicks can come first, and nothing that they read shows
// that the copy is old. So a tab trusts its copy only if it has lately been seen to run.
import tab

const pause = 50ms

// Even on an overloaded machine, Chromium delivers what it holds by the end of the second pause.
const pauses_to_catch_up = 4

const check_interval = 200ms
const trusted_for = 500ms

var up_to_date_at = Clock.monotonic()
var changes_heard = 0

// How many of those changes had been heard when the tab was last known to be up to date.
var changes_seen = 0

pub fn note_change() { @changes_heard += 1 }

pub fn is_recent() -> Bool { Clock.monotonic() - @up_to_date_at < trusted_for }

fn mark_up_to_date() {
  @up_to_date_at = Clock.monotonic()
  @changes_seen = @changes_heard
}

// Waits for a run of pauses with no stall and no news in it. One long pause wouldn't do, since a
// slow frame can fill it, and leave the browser no turn in which to deliver anything.
pub fn catch_up(at_least: Duration = 0s) {
  end = Clock.monotonic() + at_least
  var quiet_pauses = 0, patience = 200ms
  while quiet_pauses < pauses_to_catch_up or Clock.monotonic() < end {
    (began, heard) = (Clock.monotonic(), @changes_heard)
    await sleep(pause)
    is_late = Clock.monotonic() - began >= patience
    quiet_pauses = if is_late or @changes_heard != heard { 0 } else { quiet_pauses + 1 }

    // In a hidden tab or on a slow device every timer is late, and the wait still has to end.
    if is_late { patience = patience * 2 }
  }

  mark_up_to_date()
}

// If the tab has been away, this catches up, and says whether another tab saved meanwhile.
pub fn has_missed_any() -> Bool {
  if is_recent() { return false }
  seen = @changes_seen
  await catch_up()
  @changes_heard != seen
}

// This lets your choices take effect at once, unless the tab has been away.
task keep_up {
  run while tab.visible

  loop {
    if is_recent() { mark_up_to_date() } else { await catch_up() }
    await sleep(check_interval)
  }
}
