// Two tabs on one game, and a tab that's behind. test/stalled_tab.mjs stalls real ones.
import json
import test_tabs { BrowserTab, css, open_tab, wait }
import ../helpers { heading, in_chimes, open_game, pantry, saved_game, store_game }
import ../rules/game { Game, Move, with_all_junk }
import ../rules/players { play_until, spendthrift_move }
import ../rules/sample_games {
  after, choosy_game_at, first_game, first_game_on_night, gold_marble, next_visit,
  red_crystals_at_kiln,
}

with test_tabs

test "two tabs can't both pay for the same tile" {
  (first, second) = (open_tab("/"), open_tab("/"))
  second.click("Add cheese")
  first.click("Add cheese")
  first.click("Offer 3")
  wait(1s)
  expect heading(second) == "It’s a deal" and second.count(css(".saucer .morsel")) == 0
  expect pantry(second) == ["worth 1 · 6 left", "worth 3 · 0 left"]
}

test "with two tabs open, she flies each errand once" {
  (first, second) = (open_tab("/"), open_tab("/"))
  first.click("Wave her off")
  wait(1s)
  second.click("Watch where she goes")
  wait(10s)

  expect saved_game(first) == after(first_game(), [Move.wave_off] + next_visit)
  for tab in [first, second] { expect heading(tab) == "A violet glass chip" }
}

test "two tabs can't each have a favor in one night" {
  is_heard = each(true, false)
  var state = with_all_junk(first_game_on_night(4))
  tab = open_game(state)
  tab.click(css("#favor-{red_crystals_at_kiln[0]}"))
  state.play(:ask_favor(gold_marble))
  store_game(tab, state, is_heard: is_heard)
  if not is_heard { tab.click("Make the swap") }
  expect saved_game(tab) == state and in_chimes(tab) == [0, 3, 0] and tab.count(css("dialog")) == 0
}

test "a tab that's behind doesn't pay for a trinket that it never showed" {
  tab = open_tab("/")
  tab.click("Add cheese")
  ahead = after(first_game(), [Move.wave_off] + next_visit)
  store_game(tab, ahead, is_heard: false)
  expect heading(tab) == "A blue tile on your sill"

  tab.click("Offer 3")
  expect heading(tab) == "A violet glass chip" and pantry(tab)[1] == "worth 3 · 1 left"
}

test "a tab that's behind doesn't wave away the marble, which it never showed" {
  tab = open_game(choosy_game_at(6, 2))
  ahead = choosy_game_at(6, 3)
  store_game(tab, ahead, is_heard: false)
  tab.click("Wave her off")
  expect heading(tab) == "A violet marble" and saved_game(tab) == ahead
}

// A spendthrift's game, just before its first move of this sort.
fn game_before(is_wanted: fn(Move) -> Bool) -> Game {
  play_until(Game(:poppy, 1), spendthrift_move, state => is_wanted(spendthrift_move(state)))
}

// The tab shows `shown`, and hasn't heard that the same point of the next day has been saved.
fn open_behind(shown: Game) -> (BrowserTab, Text) {
  tab = open_tab("/")
  store_game(tab, shown)
  ahead = json.encode(shown).replace("\"day\":{shown.day}", "\"day\":{shown.day + 1}")
  tab.store(:unsent, "magpie", ahead, is_heard: false)
  (tab, ahead)
}

test "in a tab that's behind, every control just brings it up to date" {
  set_time_limit(120s)
  shown = each(
    game_before(move => move is :offer(_)),
    game_before(move => move is :set_piece(_)),
    game_before(move => move is :carry_on),
    game_before(move => move is :feed),
    game_before(move => move is :give_back(_)),
  )

  control = each("#main-choice", "#main-choice + button", ".shelf button:first-of-type", "main")
  (tab, ahead) = open_behind(shown)
  if tab.count(css(control)) == 0 { return }

  tab.press("p")
  if control == "main" { tab.press("n") } else { tab.click(css(control)) }
  expect tab.stored(:unsent, "magpie") == ahead
  expect tab.has_text(css(".date"), "Day {shown.day + 1},") and tab.count(css(".morsel")) == 0
  expect not tab.has_text(css("body"), "so relieved")
}

test "a tab that's behind doesn't replace the newer game with a new mosaic" {
  (tab, ahead) = open_behind(first_game())
  for button in ["New mosaic", "Make the sailboat"] { tab.click(button) }
  expect tab.stored(:unsent, "magpie") == ahead and tab.has_text(css(".date"), "Day 2,")
}

test "a tab that has been away saves nothing while another's moves are still coming in" {
  tab = open_tab("/")
  tab.hide()
  wait(1s)
  tab.show()
  for night in 1..=6 {
    ahead = first_game_on_night(night)
    store_game(tab, ahead)
    tab.press("n")
    wait(100ms)
    expect saved_game(tab) == ahead
  }

  wait(1s)
  expect tab.texts(css(".date")) == ["Day 6, night"]
  tab.press("n")
  expect tab.texts(css(".date")) == ["Day 7, morning"]
}

test "a choice that was waiting in a tab is dropped, even if the news gets there just before it" {
  tab = open_tab("/")
  tab.click("New mosaic")
  tab.hide()
  wait(1s)
  tab.show()
  ahead = first_game_on_night(3)
  store_game(tab, ahead)
  tab.click("Make the sailboat")
  wait(5s)
  expect saved_game(tab) == ahead
}

test "she still lands in a tab that's behind" {
  move = each(Move.pick_up, Move.land)
  (tab, _) = open_behind(game_before(next => next == move))
  wait(3s)
  expect saved_game(tab)?.stage is some(:bargaining(_, none))
}
