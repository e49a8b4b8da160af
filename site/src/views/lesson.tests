import test_tabs { BrowserTab, css, open_tab }
import ../helpers {
  await_visit, body, heading, open_at_standoff, open_at_theft, open_game, pay, serve,
}
import ../rules/game { Game }
import ../rules/players { is_visit, play_until, spendthrift_move }
import ../rules/sample_games { hoarding_game_at }

with test_tabs

test "the forecast follows the saucer, and then comes true" {
  tab = open_tab("/")
  expect tab.texts(css(".lesson li small")) == ["blue", "square", "glossy"]
  expect tab.texts(css(".figures")) == ["2.00", "2.00", "2.00"] and tab.count(css(".route")) == 0

  // For 3, the block on the wall comes to 2.37 - 0.10, and the tile at the pond to 2.50 - 0.40.
  serve(tab, 3)
  expect tab.texts(css(".figures"))[0] == "2.00 → 2.50"
  expect tab.texts(css(".plan strong")) == ["a blue toy block"]

  // For 5, they come to 3.12 - 0.10 and 3.50 - 0.40, so the longer flight is worth it.
  serve(tab, 2)
  expect tab.texts(css(".plan strong")) == ["a blue tile"]
    and tab.texts(css(".plan .badge")) == ["Fits"]
  expect tab.attribute(css(".route circle"), "cx") == "338"

  tab.click("Offer 5")
  expect tab.texts(css(".figures"))[2] == "2.00 → 3.50"
  tab.click("Set it in the mosaic")
  await_visit(tab)
  expect heading(tab) == "A blue tile"
  expect tab.count(css(`.spot[transform^="translate(338 "] .gap`)) == 1
}

test "a theft is traced back to the trade that taught it" {
  tab = open_at_theft()
  expect body(tab).ends_with("to prize blue things when you paid 3 for the blue toy block.")
  serve(tab, 0, cheese: 1)
  expect tab.texts(css(".figures")) == ["2.75 → 2.87", "2.75 → 2.87", "2.50 → 2.75"]
}

test "a trade that put her off blue isn't blamed for her liking it" {
  tab = open_tab("/")
  pay(tab, 6)
  tab.click("Set it in the mosaic")
  await_visit(tab)
  pay(tab, 0, cheese: 1)
  expect tab.texts(css(".figures"))[0] == "4.00 → 3.50"

  tab.click("Set it in the mosaic")
  await_visit(tab)
  expect body(tab).ends_with("to prize blue things when you paid 6 for the blue tile.")
}

// A spendthrift has just offered a single peanut on this visit, and she's holding out.
fn open_at_last_offer(seed: Int, day: Int, errand: Int) -> BrowserTab {
  visit = play_until(Game(:poppy, seed), spendthrift_move, state => is_visit(state, day, errand))
  tab = open_game(visit)
  pay(tab, 1)
  tab
}

const leaving = "That’s too low. She’ll leave, and then go after"

test "a last offer that's too low is forecast to teach nothing, and to send her away" {
  tab = open_at_last_offer(3, 7, 3)
  expect heading(tab) == "She’s holding out for 5"
  serve(tab, 3)
  expect tab.texts(css(".plan small")) == ["If she accepts, she’ll go after"]
  expect tab.count(css(".figures b")) > 0

  tab.click("Take back peanut")
  expect tab.texts(css(".plan small")) == [leaving] and tab.count(css(".figures b")) == 0

  // It's her last errand today, so she'll be back for this very thing, which will be in her nest.
  expect tab.attribute(css(".route circle"), "cx") == "660"
  forecast = tab.texts(css(".plan strong"))
  tab.click("Raise to 3")
  expect heading(tab) == "No deal" and tab.texts(css(".plan strong")) == forecast
}

test "a piece that she'll leave with doesn't make the next one like it junk" {
  tab = open_at_last_offer(1, 6, 2)
  expect tab.texts(css(".plan :is(small, .badge)")) == [leaving, "Fits"]
  expect tab.count(css(".route.to-piece")) == 1
}

test "another blue square is called junk while the last one that you need is on the sill" {
  tab = open_at_standoff()
  serve(tab, 3)
  expect tab.texts(css(".plan :is(strong, .badge)")) == ["a blue toy block", "Junk"]
}

test "once the lane is bare, there's nothing to forecast, and one night follows another" {
  tab = open_game(hoarding_game_at(12, 3))
  serve(tab, 1)
  expect heading(tab) == "A red crystal"
  expect tab.texts(css(".plan")) == ["There’s nothing else for her to fetch just now."]
  expect tab.is_visible("There’s nothing for her to fetch.")

  for button in ["Offer 1", "Call it a day", "Go to bed"] { tab.click(button) }
  expect tab.texts(css(".date")) == ["Day 13, night"]
}
