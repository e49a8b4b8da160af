import test_tabs { css, open_tab, wait }
import ../helpers { heading, open_at_theft, pantry, saved_game }

with test_tabs

test "backing out of a new game keeps the old one" {
  tab = open_at_theft()
  for button in ["New mosaic", "Keep this game"] { tab.click(button) }
  expect tab.texts(css(".standings li")) == ["Fair on day 8", "1 theft", "No hearts lost"]
}

test "a new game that starts in mid-flight or mid-offer starts clean" {
  tab = open_tab("/")
  steps: List<Text> = each(["Wave her off", "Watch where she goes"], ["Add peanut", "Add cheese"])
  for button in steps + ["New mosaic", "Make the poppy"] { tab.click(button) }
  wait(5s)
  expect heading(tab) == "A blue tile on your sill" and tab.count(css(".gap")) == 1
  expect pantry(tab) == ["worth 1 · 6 left", "worth 3 · 1 left"]
}

test "a new game keeps nothing of the old one, and outlasts a reload" {
  tab = open_at_theft()
  for button in ["New mosaic", "Make the dragonfly"] { tab.click(button) }
  tab.reload()
  fresh = saved_game(tab) else panic("the game should have been saved")
  expect fresh.pattern == :dragonfly and fresh.stage == :bargaining(0, none)
  expect fresh.goods.trades.is_empty() and fresh.goods.at(:home).size == 35 and fresh.thefts == 0
}
