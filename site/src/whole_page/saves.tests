// When and where the game is saved, and what becomes of a save that's old or damaged.
import json
import test_tabs { css, open_blank_tab, open_tab, wait }
import ../helpers {
  await_visit, heading, open_at_theft, open_game, pantry, pay, reload_with, saved_game,
}
import ../rules/game { Game }
import ../rules/players
import ../rules/sample_games {
  choosy_game_at, earlier_save, first_game_on_night, gold_marble, red_crystals_at_kiln,
}

with test_tabs

// A test can't kill its browser. Of Stet's storage areas, only `:unsent` outlasts that.
test "moves and new games are saved where a crash can't undo them" {
  tab = open_tab("/")
  steps: List<Text> = each(["Add peanut", "Offer 1"], ["New mosaic", "Make the sailboat"])
  for button in steps { tab.click(button) }
  expect tab.stored_keys(:unsent) == ["magpie"] and tab.stored_keys(:local).is_empty()
}

test "the saucer, the dialogs, the notebook, waiting and reloading all leave the save alone" {
  set_time_limit(120s)
  tab = open_at_theft()
  before = saved_game(tab) else panic("the game should have been saved")
  for button in [
    "Add cheese", "Take back cheese", "How to play", "Back to the sill", "New mosaic",
    "Keep this game", "Past trades",
  ] {
    tab.click(button)
    expect saved_game(tab) == before
  }

  tab.reload()
  wait(1m)
  expect saved_game(tab) == before
}

test "play goes on while storage is full, and is saved once there's room" {
  tab = open_tab("/")
  pay(tab, 3)
  tab.set_storage_full(true)
  tab.click("Set it in the mosaic")
  await_visit(tab)
  expect tab.has_text(css("body"), "couldn't be saved")

  tab.set_storage_full(false)
  pay(tab, 3)
  tab.reload()
  expect heading(tab) == "It’s a deal" and tab.texts(css(".progress")) == ["1 of 12 pieces"]
}

test "a game that an earlier version saved is carried on, and doesn't come back once replaced" {
  tab = open_blank_tab()
  tab.store(:local, "magpie", earlier_save)
  tab.visit("/")
  expect heading(tab) == "No deal" and tab.texts(css(".progress")) == ["6 of 12 pieces"]
  expect pantry(tab) == ["worth 1 · 5 left", "worth 3 · 0 left"]

  await_visit(tab)
  tab.reload()
  expect tab.texts(css(".date")) == ["Day 5, midday"]

  for button in ["New mosaic", "Make the sailboat"] { tab.click(button) }
  tab.reload()
  expect tab.texts(css(".plaque h2")) == ["The sailboat"]
}

const save_warning = "Your saved game couldn’t be read, so it has been set aside."

test "a damaged save starts a new game, and you're told" {
  tab = open_tab("/")
  tab.click("Wave her off")
  saved = tab.stored(:unsent, "magpie") else panic("the game should have been saved")

  // The second of these puts things on the shelf that were never paid for.
  reload_with(tab, each("nonsense", saved.replace(`"home"`, `"shelf"`)))
  expect heading(tab) == "A blue tile on your sill" and tab.is_visible(save_warning)
}

test "you're warned just when a save can't be read, wherever and whenever it's found" {
  set_time_limit(120s)
  (is_inherited, is_reloaded) = (each(false, true), each(false, true))

  // One byte is cut out. The last is just a newline, so the save can be read without it.
  cut = each(0..=3) * (earlier_save.size - 1) / 3
  text = earlier_save[..cut] + earlier_save[cut + 1..]
  tab = open_tab("/")
  tab.store(if is_inherited { :local } else { :unsent }, "magpie", text)
  if is_reloaded { tab.reload() }
  wait(1m)
  expect tab.is_visible(save_warning) == (json.try_decode<Game>(text) is none)
}

test "playing on keeps the text that couldn't be read, and ends the warning" {
  is_inherited = each(false, true)
  tab = open_tab("/")
  tab.store(if is_inherited { :local } else { :unsent }, "magpie", "nonsense")
  tab.reload()
  pay(tab, 1)
  tab.reload()
  expect heading(tab) == "It’s a deal" and not tab.is_visible(save_warning)
  kept = if is_inherited {
    tab.stored(:local, "magpie")
  } else {
    tab.stored(:unsent, "magpie.unread")
  }

  expect kept == "nonsense"
}

test "a save with a piece in a chime, or with two favors in a night, starts a new game" {
  var state = game.with_all_junk(first_game_on_night(4))
  state.play(:ask_favor(gold_marble))
  players.play_until_night(edit state, 5)
  state.play(:ask_favor(red_crystals_at_kiln[0]))
  (genuine, damaged) = each((`{"mosaic":0}`, `{"chime":"luis"}`), (`"night":5`, `"night":4`))
  tab = open_game(state)
  expect heading(tab) == "Night falls on Rowan Lane"

  reload_with(tab, json.encode(state).replace(genuine, damaged))
  expect heading(tab) == "A blue tile on your sill" and tab.is_visible(save_warning)
}

test "a save with junk in a chime that was neither paid with nor turned down starts a new game" {
  var state = choosy_game_at(6, 2)
  state.play(:wave_off)
  tab = open_game(state)
  expect heading(tab) == "She takes the hint"

  // The crayon is 22, and is taken off the list of what's unsold.
  reload_with(tab, json.encode(state).replace("9,22,27", "9,27"))
  expect heading(tab) == "A blue tile on your sill" and tab.is_visible(save_warning)
}

test "a save whose trades don't match its trinkets starts a new game" {
  (genuine, damaged) =
    each((`"look":{"color":"blue"`, `"look":{"color":"red"`), (`"traded":0`, `"traded":1`))
  tab = open_tab("/")
  pay(tab, 1)
  saved = tab.stored(:unsent, "magpie") else panic("the game should have been saved")
  expect saved.contains(genuine)

  reload_with(tab, saved.replace(genuine, damaged))
  expect heading(tab) == "A blue tile on your sill"
}
