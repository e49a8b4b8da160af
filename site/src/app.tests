import json
import test_tabs { BrowserTab, css, open_blank_tab, open_tab, wait }
import ./helpers {
  body, fits_in, heading, is_table_whole, pantry, pay, reload_with, saved_game, store_game,
}
import ./rules/players
import ./rules/sample_games {
  after, choosy_game_at, drawn_offer, earlier_save, first_game, first_game_on_night, gold_marble,
  next_visit, red_crystals_at_kiln,
}

with test_tabs

test "the lane starts with one gap, where the blue tile was" {
  tab = open_tab("/")
  expect tab.count(css(".spot .trinket")) == 35
  expect tab.attribute(css(".spot:has(.gap)"), "data-tip")
    == "The blue tile was here. The magpie has it."
}

test "paying for the tile takes the food from the pantry, and puts the tile on your shelf" {
  tab = open_tab("/")
  expect heading(tab) == "A blue tile on your sill"
  for button in ["Add peanut", "Add peanut", "Add cheese", "Take back peanut"] { tab.click(button) }
  expect tab.count(css(".saucer .peanut")) == 1 and tab.count(css(".saucer .cheese")) == 1
  expect pantry(tab) == ["worth 1 · 5 left", "worth 3 · 0 left"]

  tab.click("Offer 4")
  expect body(tab).ends_with("The blue tile is on your shelf.")
  expect pantry(tab) == ["worth 1 · 5 left", "worth 3 · 0 left"]
  expect tab.count(css(".saucer .morsel")) == 0
}

test "an empty saucer can't be offered, and waving her off costs no food" {
  tab = open_tab("/")
  expect tab.is_disabled("Put out some food")
  tab.click("Add cheese")
  expect tab.is_disabled("Add cheese")

  tab.click("Wave her off")
  expect heading(tab) == "No deal" and tab.count(css(".hoard .trinket")) == 1
  expect pantry(tab) == ["worth 1 · 6 left", "worth 3 · 1 left"]
}

test "the gap appears when she picks a thing up, and a reload doesn't strand her" {
  tab = open_tab("/")
  tab.click("Wave her off")
  tab.click("Watch where she goes")
  expect body(tab) == "She’s making straight for the garden wall." and tab.count(css(".gap")) == 1

  // The chip is at (80, 511), and she hovers just beside it.
  expect (tab.attribute(css(".magpie"), "style") else "").contains("translate(114px, 533px)")

  wait(1200ms)
  expect body(tab) == "She has the violet glass chip in her beak." and tab.count(css(".gap")) == 2
  tab.reload()
  wait(1200ms)
  expect heading(tab) == "A violet glass chip"
  expect tab.texts(css(".date")) == ["Day 1, midday"]
}

test "a double click makes just one choice" {
  tab = open_tab("/")
  tab.click("Add peanut")
  tab.double_click("Offer 1")
  expect body(tab).ends_with("The blue tile is on your shelf.")
}

test "two tabs can't both pay for the same tile" {
  (first, second) = (open_tab("/"), open_tab("/"))
  second.click("Add cheese")
  first.click("Add cheese")
  first.click("Offer 3")
  wait(1s)
  expect heading(second) == "It’s a deal" and second.count(css(".saucer .morsel")) == 0
  expect pantry(second) == ["worth 1 · 6 left", "worth 3 · 0 left"]
}

test "with two tabs open, she flies each errand once" {
  (first, second) = (open_tab("/"), open_tab("/"))
  first.click("Wave her off")
  wait(1s)
  second.click("Watch where she goes")
  wait(10s)

  expect saved_game(first) == after(first_game(), [game.Move.wave_off] + next_visit)
  for tab in [first, second] { expect heading(tab) == "A violet glass chip" }
}

test "a tab that's behind doesn't pay for a trinket that it never showed" {
  tab = open_tab("/")
  tab.click("Add cheese")
  ahead = after(first_game(), [game.Move.wave_off] + next_visit)
  store_game(tab, ahead, is_heard: false)
  expect heading(tab) == "A blue tile on your sill"

  tab.click("Offer 3")
  expect heading(tab) == "A violet glass chip" and pantry(tab)[1] == "worth 3 · 1 left"
}

// A spendthrift's game, just before its first move of this sort.
fn game_before(is_wanted: fn(game.Move) -> Bool) -> Game {
  players.play_until(
    Game(:poppy, 1),
    players.spendthrift_move,
    state => is_wanted(players.spendthrift_move(state)),
  )
}

// The tab shows `shown`, and hasn't heard that the same point of the next day has been saved.
fn open_behind(shown: Game) -> (BrowserTab, Text) {
  tab = open_tab("/")
  store_game(tab, shown)
  ahead = json.encode(shown).replace("\"day\":{shown.day}", "\"day\":{shown.day + 1}")
  tab.store(:unsent, "magpie", ahead, is_heard: false)
  (tab, ahead)
}

test "in a tab that's behind, every control just brings it up to date" {
  set_time_limit(120s)
  shown = each(
    game_before(move => move is :offer(_)),
    game_before(move => move is :set_piece(_)),
    game_before(move => move is :carry_on),
    game_before(move => move is :feed),
    game_before(move => move is :give_back(_)),
  )

  control = each("#main-choice", "#main-choice + button", ".shelf button:first-of-type", "main")
  (tab, ahead) = open_behind(shown)
  if tab.count(css(control)) == 0 { return }

  tab.press("p")
  if control == "main" { tab.press("n") } else { tab.click(css(control)) }
  expect tab.stored(:unsent, "magpie") == ahead
  expect tab.has_text(css(".date"), "Day {shown.day + 1},") and tab.count(css(".morsel")) == 0
  expect not tab.has_text(css("body"), "so relieved")
}

test "a tab that's behind doesn't replace the newer game with a new mosaic" {
  (tab, ahead) = open_behind(first_game())
  for button in ["New mosaic", "Make the sailboat"] { tab.click(button) }
  expect tab.stored(:unsent, "magpie") == ahead and tab.has_text(css(".date"), "Day 2,")
}

test "a tab that has been away saves nothing while another's moves are still coming in" {
  tab = open_tab("/")
  tab.hide()
  wait(1s)
  tab.show()
  for night in 1..=6 {
    ahead = first_game_on_night(night)
    store_game(tab, ahead)
    tab.press("n")
    wait(100ms)
    expect saved_game(tab) == ahead
  }

  wait(1s)
  expect tab.texts(css(".date")) == ["Day 6, night"]
  tab.press("n")
  expect tab.texts(css(".date")) == ["Day 7, morning"]
}

test "a choice that was waiting in a tab is dropped, even if the news gets there just before it" {
  tab = open_tab("/")
  tab.click("New mosaic")
  tab.hide()
  wait(1s)
  tab.show()
  ahead = first_game_on_night(3)
  store_game(tab, ahead)
  tab.click("Make the sailboat")
  wait(5s)
  expect saved_game(tab) == ahead
}

test "she still lands in a tab that's behind" {
  move = each(game.Move.pick_up, game.Move.land)
  (tab, _) = open_behind(game_before(next => next == move))
  wait(3s)
  expect saved_game(tab)?.stage is some(:bargaining(_, none))
}

test "play goes on while storage is full, and is saved once there's room" {
  tab = open_tab("/")
  pay(tab, 3)
  tab.set_storage_full(true)
  tab.click("Set it in the mosaic")
  helpers.await_visit(tab)
  expect tab.has_text(css("body"), "couldn't be saved")

  tab.set_storage_full(false)
  pay(tab, 3)
  tab.reload()
  expect heading(tab) == "It’s a deal" and tab.texts(css(".progress")) == ["1 of 12 pieces"]
}

test "the saucer, the dialogs, the notebook, waiting and reloading all leave the save alone" {
  set_time_limit(120s)
  tab = helpers.open_at_theft()
  before = saved_game(tab) else panic("the game should have been saved")
  for button in [
    "Add cheese", "Take back cheese", "How to play", "Back to the sill", "New mosaic",
    "Keep this game", "Past trades",
  ] {
    tab.click(button)
    expect saved_game(tab) == before
  }

  tab.reload()
  wait(1m)
  expect saved_game(tab) == before
}

test "a whole trade can be made with the keys" {
  tab = open_tab("/")
  for key in ["shift+c", "n", "p", "p", "c", "c", "shift+p", "n", "n"] { tab.press(key) }
  expect body(tab).ends_with("The blue tile is in your mosaic.")
  expect pantry(tab) == ["worth 1 · 5 left", "worth 3 · 0 left"]
}

test "the keys do nothing while the help is open" {
  tab = open_tab("/")
  tab.click("How to play")
  tab.press("p")
  tab.click("Back to the sill")
  expect pantry(tab)[0] == "worth 1 · 6 left"
}

test "the page fits a narrow screen, with the buttons just below the window" {
  tab = open_tab("/")
  tab.resize(each(360, 390, 900), 800)
  tab.click("Add peanut")
  expect not tab.overflows_horizontally(css("html"))
  expect not tab.overflows_horizontally(css(".jar-peanut"))
  button = tab.bounding_box("Offer 1")
  expect button.y + button.height <= 800.0

  tab.click("The lane")
  expect not tab.overflows_horizontally(css("html"))
}

test "in any game and at any width, no words on the sill or in the notebook are cut off" {
  set_time_limit(120s)
  seed = each(0..8)
  tab = helpers.open_on_drawn_device(drawn_offer(seed), seed)
  tab.press("p")

  // The notebook's pages are narrowest when they first go side by side.
  for pixels in helpers.drawn_widths(seed) + [1076] {
    tab.resize(pixels, 800)
    expect fits_in(tab, ".lesson li, .plan, .plan :is(small, strong, .badge)", ".lesson")
    expect fits_in(tab, ".jar span", ".jar .add") and fits_in(tab, ".counter button", ".counter")
    for leaf in ["Past trades", "The lane", "Her shortlist"] {
      tab.click(leaf)
      expect is_table_whole(tab)
    }
  }
}

// A test can't kill its browser. Of Stet's storage areas, only `:unsent` outlasts that.
test "moves and new games are saved where a crash can't undo them" {
  tab = open_tab("/")
  steps: List<Text> = each(["Add peanut", "Offer 1"], ["New mosaic", "Make the sailboat"])
  for button in steps { tab.click(button) }
  expect tab.stored_keys(:unsent) == ["magpie"] and tab.stored_keys(:local).is_empty()
}

test "a game that an earlier version saved is carried on, and doesn't come back once replaced" {
  tab = open_blank_tab()
  tab.store(:local, "magpie", earlier_save)
  tab.visit("/")
  expect heading(tab) == "No deal" and tab.texts(css(".progress")) == ["6 of 12 pieces"]
  expect pantry(tab) == ["worth 1 · 5 left", "worth 3 · 0 left"]

  helpers.await_visit(tab)
  tab.reload()
  expect tab.texts(css(".date")) == ["Day 5, midday"]

  for button in ["New mosaic", "Make the sailboat"] { tab.click(button) }
  tab.reload()
  expect tab.texts(css(".plaque h2")) == ["The sailboat"]
}

const save_warning = "Your saved game couldn’t be read, so it has been set aside."

test "a damaged save starts a new game, and you're told" {
  tab = open_tab("/")
  tab.click("Wave her off")
  saved = tab.stored(:unsent, "magpie") else panic("the game should have been saved")

  // The second of these puts things on the shelf that were never paid for.
  reload_with(tab, each("nonsense", saved.replace(`"home"`, `"shelf"`)))
  expect heading(tab) == "A blue tile on your sill" and tab.is_visible(save_warning)
}

test "you're warned just when a save can't be read, wherever and whenever it's found" {
  set_time_limit(120s)
  (is_inherited, is_reloaded) = (each(false, true), each(false, true))

  // One byte is cut out. The last is just a newline, so the save can be read without it.
  cut = each(0..=3) * (earlier_save.size - 1) / 3
  text = earlier_save[..cut] + earlier_save[cut + 1..]
  tab = open_tab("/")
  tab.store(if is_inherited { :local } else { :unsent }, "magpie", text)
  if is_reloaded { tab.reload() }
  wait(1m)
  expect tab.is_visible(save_warning) == (json.try_decode<Game>(text) is none)
}

test "playing on keeps the text that couldn't be read, and ends the warning" {
  is_inherited = each(false, true)
  tab = open_tab("/")
  tab.store(if is_inherited { :local } else { :unsent }, "magpie", "nonsense")
  tab.reload()
  pay(tab, 1)
  tab.reload()
  expect heading(tab) == "It’s a deal" and not tab.is_visible(save_warning)
  kept = if is_inherited {
    tab.stored(:local, "magpie")
  } else {
    tab.stored(:unsent, "magpie.unread")
  }

  expect kept == "nonsense"
}

test "a save with a piece in a chime, or with two favors in a night, starts a new game" {
  var state = game.with_all_junk(first_game_on_night(4))
  state.play(:ask_favor(gold_marble))
  players.play_until_night(edit state, 5)
  state.play(:ask_favor(red_crystals_at_kiln[0]))
  (genuine, damaged) = each((`{"mosaic":0}`, `{"chime":"luis"}`), (`"night":5`, `"night":4`))
  tab = helpers.open_game(state)
  expect heading(tab) == "Night falls on Rowan Lane"

  reload_with(tab, json.encode(state).replace(genuine, damaged))
  expect heading(tab) == "A blue tile on your sill" and tab.is_visible(save_warning)
}

test "a save with junk in a chime that was neither paid with nor turned down starts a new game" {
  var state = choosy_game_at(6, 2)
  state.play(:wave_off)
  tab = helpers.open_game(state)
  expect heading(tab) == "She takes the hint"

  // The crayon is 22, and is taken off the list of what's unsold.
  reload_with(tab, json.encode(state).replace("9,22,27", "9,27"))
  expect heading(tab) == "A blue tile on your sill" and tab.is_visible(save_warning)
}

test "a save whose trades don't match its trinkets starts a new game" {
  (genuine, damaged) =
    each((`"look":{"color":"blue"`, `"look":{"color":"red"`), (`"traded":0`, `"traded":1`))
  tab = open_tab("/")
  pay(tab, 1)
  saved = tab.stored(:unsent, "magpie") else panic("the game should have been saved")
  expect saved.contains(genuine)

  reload_with(tab, saved.replace(genuine, damaged))
  expect heading(tab) == "A blue tile on your sill"
}

test "clicking at random never breaks the page" {
  set_time_limit(120s)
  open_tab("/").run_random_steps(80)
}
