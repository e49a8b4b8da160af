// Adding or taking back food never moves a button from under your finger.

import test_tabs { BoundingBox, BrowserTab, css, wait }
import ../helpers { drawn_widths, heading, open_on_drawn_device, open_phone }
import ../rules/sample_games { drawn_offer }

with test_tabs

fn buttons(tab: BrowserTab) -> List<BoundingBox> { tab.bounding_boxes(css(".counter button")) }

// A button shrinks about its middle while it's pressed, so that's the point to compare.
fn have_stayed(tab: BrowserTab, start: [BoundingBox]) -> Bool {
  for index, now in buttons(tab) {
    across = now.x - start[index].x + (now.width - start[index].width) / 2.0
    down = now.y - start[index].y + (now.height - start[index].height) / 2.0
    if across.abs() + down.abs() > 0.01 { return false }
  }

  true
}

test "on a phone, three taps in one place put out three peanuts, and no button moves" {
  set_time_limit(120s)
  (width, height, depth) = each((360, 800, 0.5), (320, 700, 0.5), (390, 844, 0.9))
  tab = open_phone(width, height)
  start = buttons(tab)
  for _ in 0..3 {
    tab.finger_down("Add peanut", start[0].width / 2.0, start[0].height * depth)
    tab.finger_up()
    wait(500ms)
    expect have_stayed(tab, start)
  }

  expect tab.count(css(".saucer .peanut")) == 3 and heading(tab) == "A blue tile on your sill"
  for _ in 0..3 {
    tab.tap("Take back peanut")
    wait(500ms)
    expect have_stayed(tab, start)
  }

  expect tab.count(css(".saucer .peanut")) == 0
}

test "on any visit and at any width, no button moves as the saucer fills and empties" {
  set_time_limit(120s)

  // Stet would draw hundreds of cases, and each takes seconds in Chromium.
  seed = each(0..12)
  tab = open_on_drawn_device(drawn_offer(seed), seed)
  for pixels in drawn_widths(seed) {
    tab.resize(pixels, 800)
    start = buttons(tab)
    for (button, key) in [
      ("Add peanut", "p"), ("Take back peanut", "shift+p"), ("Add cheese", "c"),
      ("Take back cheese", "shift+c"),
    ] {
      while tab.is_enabled(button) {
        tab.press(key)
        expect have_stayed(tab, start)
      }
    }
  }
}
