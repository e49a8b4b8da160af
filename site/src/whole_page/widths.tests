// Whether the page's words and buttons are whole, on phones and on wide screens.
import json
import test_tabs { BrowserTab, css, open_tab, wait }
import ../helpers {
  await_visit, drawn_widths, in_chimes, notebook_rows, open_on_drawn_device, open_phone, pay,
  reload_with, store_game,
}
import ../rules/game { with_all_junk }
import ../rules/needs
import ../rules/players
import ../rules/sample_games { drawn_offer, first_game, first_game_on_night }

with test_tabs

// Whether each match of `part` is inside one of `whole`, and none of its own words spill out of it.
fn fits_in(tab: BrowserTab, part: Str, whole: Str) -> Bool {
  frames = tab.bounding_boxes(css(whole))
  not tab.overflows_horizontally(css(part)) and tab.bounding_boxes(css(part)).all(inner => {
    frames.any(outer => {
      outer.x <= inner.x
        and inner.x + inner.width <= outer.x + outer.width
        and outer.y <= inner.y
        and inner.y + inner.height <= outer.y + outer.height
    })
  })
}

// Whether every cell of the notebook's table can be read without scrolling sideways.
fn is_table_whole(tab: BrowserTab) -> Bool {
  not tab.overflows_horizontally(css("html, .data-table, th span, td, td .name"))
}

test "the page fits a narrow screen, with the buttons just below the window" {
  tab = open_tab("/")
  tab.resize(each(360, 390, 900), 800)
  tab.click("Add peanut")
  expect not tab.overflows_horizontally(css("html"))
  expect not tab.overflows_horizontally(css(".jar-peanut"))
  button = tab.bounding_box("Offer 1")
  expect button.y + button.height <= 800.0

  tab.click("The lane")
  expect not tab.overflows_horizontally(css("html"))
}

test "at 320 wide, her tastes, the badge and the food buttons' words are whole" {
  set_time_limit(120s)
  tab = if each(false, true) { open_phone(320, 700) } else { open_tab("/") }
  tab.resize(320, 700)
  tab.press("p")
  expect tab.texts(css(".figures")) == List.filled(3, Text("2.00 → 1.50"))
  expect tab.texts(css(".plan :is(strong, .badge)"))
    == ["Mrs. Okafor’s gold door key", "A neighbor’s"]
  expect fits_in(tab, ".figures, .badge", ".lesson") and fits_in(tab, ".jar span", ".jar .add")
  expect not tab.overflows_horizontally(css("html"))
}

test "the two longest choices fit side by side at 320 wide" {
  set_time_limit(120s)
  last_night = players.play_until(
    first_game(),
    state => players.next_turn(:miser, state),
    state => state.stage is :night(_) and needs.shelf_would_finish(state),
  )

  tab = open_phone(320, 700)
  store_game(tab, last_night)
  expect tab.texts(css(".buttons button"))
    == ["Set it in the mosaic", "Give it back to Mrs. Okafor"]
  expect fits_in(tab, ".buttons button", ".counter")
}

test "a favor can be asked on a phone" {
  set_time_limit(120s)
  tab = open_phone(360, 640)
  reload_with(tab, json.encode(with_all_junk(first_game_on_night(4))))
  expect not tab.overflows_horizontally(css("html"))

  tab.tap(css(".neighbor-okafor .pieces li:first-child button"))
  button = tab.bounding_box("Make the swap")
  expect button.y + button.height <= 640.0 and not tab.overflows_horizontally(css("dialog"))
  wait(1s)
  tab.tap("Make the swap")
  expect in_chimes(tab) == [6, 0, 0]
}

test "on a phone, a past trade's trinket and price can be read without scrolling sideways" {
  set_time_limit(120s)
  tab = open_phone(360, 800)
  pay(tab, 1)
  tab.click("Set it in the mosaic")
  await_visit(tab)
  pay(tab, 1)
  tab.click("Past trades")
  expect notebook_rows(tab)[0] == "2 | Mrs. Okafor’s gold door key | First offer | 1"
    and is_table_whole(tab)
}

test "on a wide screen, the lane gives each spot in full" {
  tab = open_tab("/")

  // The second is what a scroll bar leaves. A test can't see the first's cut, of under two pixels.
  tab.resize(each(1280, 1265), 800)
  tab.click("The lane")
  expect tab.is_visible(css("td", text: "Mrs. Okafor’s porch")) and is_table_whole(tab)
}

test "in any game and at any width, no words on the sill or in the notebook are cut off" {
  set_time_limit(120s)
  seed = each(0..8)
  tab = open_on_drawn_device(drawn_offer(seed), seed)
  tab.press("p")

  // The notebook's pages are narrowest when they first go side by side.
  for pixels in drawn_widths(seed) + [1076] {
    tab.resize(pixels, 800)
    expect fits_in(tab, ".lesson li, .plan, .plan :is(small, strong, .badge)", ".lesson")
    expect fits_in(tab, ".jar span", ".jar .add") and fits_in(tab, ".counter button", ".counter")
    for leaf in ["Past trades", "The lane", "Her shortlist"] {
      tab.click(leaf)
      expect is_table_whole(tab)
    }
  }
}
