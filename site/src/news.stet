// Whether this tab has had the news of what other tabs have saved.
//
// A tab reads its own copy of storage, which the browser updates only while the tab is running.
// When a stalled tab wakes, its timers and clicks can come first, and nothing that they read shows
// that the copy is old. So a tab trusts its copy only if it has lately been seen to run.
import tab

const pause = 50ms

// Even on an overloaded machine, Chromium delivers what it holds by the end of the second pause.
const pauses_to_catch_up = 4

// A pause that takes this long is late, and the tab may have stalled in it.
const first_patience = 200ms

const check_interval = 200ms
const trusted_for = 500ms

// How many of other tabs' saves this one has heard of.
var change_count = 0

// When the tab was last known to be up to date, and what that count was then.
var up_to_date_at = Clock.monotonic()
var count_when_up_to_date = 0

pub fn note_change() { @change_count += 1 }

pub fn is_recent() -> Bool { Clock.monotonic() - @up_to_date_at < trusted_for }

fn mark_up_to_date() {
  @up_to_date_at = Clock.monotonic()
  @count_when_up_to_date = @change_count
}

// Waits for a run of pauses with no stall and no news in it. One long pause wouldn't do, since a
// slow frame can fill it, and leave the browser no turn in which to deliver anything.
pub fn catch_up(at_least: Duration = 0s) {
  end = Clock.monotonic() + at_least
  var quiet_pauses = 0, patience = first_patience
  while quiet_pauses < pauses_to_catch_up or Clock.monotonic() < end {
    (began, count_before) = (Clock.monotonic(), @change_count)
    await sleep(pause)
    is_late = Clock.monotonic() - began >= patience
    quiet_pauses = if is_late or @change_count != count_before { 0 } else { quiet_pauses + 1 }

    // In a hidden tab or on a slow device every timer is late, and the wait still has to end.
    if is_late { patience = patience * 2 }
  }

  mark_up_to_date()
}

// If the tab has been away, this catches up, and says whether another tab saved meanwhile.
pub fn has_missed_any() -> Bool {
  if is_recent() { return false }
  count_before = @count_when_up_to_date
  await catch_up()
  @change_count != count_before
}

// This lets your choices take effect at once, unless the tab has been away.
task keep_up {
  run while tab.visible

  loop {
    if is_recent() { mark_up_to_date() } else { await catch_up() }
    await sleep(check_interval)
  }
}
