import test_tabs { css, open_tab }
import ../helpers {
  await_visit, body, heading, main_button, open_at_dusk, open_at_standoff, open_at_theft, open_game,
  pantry, pay, serve,
}
import ../rules/game { Game }
import ../rules/haggling
import ../rules/players
import ../rules/sample_games { after_a_generous_day, first_game_on_night }

with test_tabs

test "paying for the tile takes the food from the pantry, and puts the tile on your shelf" {
  tab = open_tab("/")
  expect heading(tab) == "A blue tile on your sill"
  for button in ["Add peanut", "Add peanut", "Add cheese", "Take back peanut"] { tab.click(button) }
  expect tab.count(css(".saucer .peanut")) == 1 and tab.count(css(".saucer .cheese")) == 1
  expect pantry(tab) == ["worth 1 · 5 left", "worth 3 · 0 left"]

  tab.click("Offer 4")
  expect body(tab).ends_with("The blue tile is on your shelf.")
  expect pantry(tab) == ["worth 1 · 5 left", "worth 3 · 0 left"]
  expect tab.count(css(".saucer .morsel")) == 0
}

test "an empty saucer can't be offered, and waving her off costs no food" {
  tab = open_tab("/")
  expect tab.is_disabled("Put out some food")
  tab.click("Add cheese")
  expect tab.is_disabled("Add cheese")

  tab.click("Wave her off")
  expect heading(tab) == "No deal" and tab.count(css(".hoard .trinket")) == 1
  expect pantry(tab) == ["worth 1 · 6 left", "worth 3 · 1 left"]
}

test "the saucer holds 9, however much is in the pantry" {
  tab = open_game(first_game_on_night(2))
  await_visit(tab, button: "Go to bed")
  expect pantry(tab) == ["worth 1 · 12 left", "worth 3 · 2 left"]
  for count in 1..=9 {
    tab.click("Add peanut")
    expect tab.is_disabled("Add cheese") == (count >= 7)
    expect tab.is_disabled("Add peanut") == (count == 9)
  }

  tab.press("p")
  expect main_button(tab) == "Offer 9" and pantry(tab)[0] == "worth 1 · 3 left"
}

test "a generous day brings a youngster, who'll take cheese when there are no peanuts" {
  tab = open_at_dusk()
  expect heading(tab) == "She has sent a youngster" and tab.count(css(".youngster")) == 1
  expect tab.texts(css(".habits h3")) == ["Nerve: 3 of 6", "Beggars at dusk: 1"]
  tab.click("Give some cheese")
  expect pantry(tab) == ["worth 1 · 0 left", "worth 3 · 0 left"]
    and tab.count(css(".youngster")) == 0
  tab.click("Go to bed")
  expect tab.texts(css(".date")) == ["Day 2, morning"]
}

test "after you shoo the youngster, she doesn't come until midday" {
  tab = open_at_dusk()
  tab.click("Shoo")
  expect body(tab).ends_with("The magpie won’t come until midday.")
  tab.click("Go to bed")
  expect tab.texts(css(".date")) == ["Day 2, midday"]
}

test "when she holds out, no food moves until you raise your offer" {
  tab = open_at_standoff()
  expect heading(tab) == "She’s holding out for 2" and tab.count(css(".shelf .trinket")) == 0
  tab.reload()
  expect heading(tab) == "She’s holding out for 2" and pantry(tab)[0] == "worth 1 · 6 left"

  serve(tab, 2)
  tab.click("Raise to 2")
  expect body(tab).contains("Holding out worked") and tab.count(css(".shelf .trinket")) == 1
  expect pantry(tab)[0] == "worth 1 · 4 left"
}

test "she comes down by one peanut if you stand firm" {
  tab = open_at_standoff()
  tab.click("Stand firm at 1")
  expect body(tab).contains("lost some nerve") and pantry(tab)[0] == "worth 1 · 5 left"
}

test "if you drop your offer she leaves as forecast, and next day makes for her nest" {
  tab = open_tab("/")
  pay(tab, 0, cheese: 1)
  for _ in 0..2 {
    tab.click("Set it in the mosaic")
    await_visit(tab)
    pay(tab, 3)
  }

  for button in ["Give it back to Mr. Bell", "Call it a day", "Give some cheese"] {
    tab.click(button)
  }

  await_visit(tab, button: "Go to bed")
  pay(tab, 3)
  tab.click("Set it in the mosaic")
  await_visit(tab)
  expect heading(tab) == "A blue toy block" and tab.texts(css(".date")) == ["Day 2, midday"]
  pay(tab, 2)
  expect heading(tab) == "She’s holding out for 3"

  tab.click("Take back peanut")
  expect main_button(tab) == "Drop to 1"
  expect tab.texts(css(".plan :is(small, strong, .badge)"))
    == ["That’s too low. She’ll leave, and then go after", "a silver toy block", "Junk"]
  tab.click("Drop to 1")
  expect heading(tab) == "No deal" and pantry(tab)[0] == "worth 1 · 3 left"
  expect tab.texts(css(".habits h3"))[0] == "Nerve: 4 of 6"

  await_visit(tab)
  expect heading(tab) == "A silver toy block"
  for button in ["Wave her off", "Call it a day"] { tab.click(button) }
  expect heading(tab) == "She has sent 2 youngsters" and main_button(tab) == "Give 2 peanuts"
  tab.click("Give 2 peanuts")
  expect pantry(tab)[0] == "worth 1 · 1 left"
  tab.click("Go to bed")
  expect body(tab) == "She’s making straight for her nest."
}

test "with a bare pantry you can only wave her off, and she'll take a peanut for it tomorrow" {
  tab = open_tab("/")
  pay(tab, 6, cheese: 1)
  tab.click("Set it in the mosaic")
  for _ in 0..2 {
    await_visit(tab)
    expect tab.is_disabled("The pantry is bare")
    tab.click("Wave her off")
  }

  tab.click("Call it a day")
  await_visit(tab, button: "Go to bed")
  expect heading(tab) == "A blue tile" and body(tab).ends_with("will take any offer.")
  expect body(tab).contains("may keep coming back until you buy it")
  pay(tab, 1)
  expect heading(tab) == "It’s a deal"
}

test "a youngster can't be fed from a bare pantry" {
  tab = open_at_theft()
  pay(tab, 0, cheese: 1)
  tab.click("Later")
  expect tab.is_disabled("You haven’t enough food")
  expect body(tab).contains("Her young want 1 peanut or a piece of cheese, and you have neither.")

  tab.click("Blue stamp: Give it back to Mr. Bell")
  expect body(tab).contains("Feed her young, and more will come.")
}

test "youngsters that you can't feed want a peanut each" {
  tab = open_game(game.with_beggars(after_a_generous_day(), 2, 1))
  expect body(tab).contains("Her young want 2 peanuts or a piece of cheese")
}

test "more youngsters are promised only until all three have come" {
  count = each(2, 3)
  tab = open_game(game.with_beggars(after_a_generous_day(), count, 3))
  expect body(tab).contains("more will come") == (count < 3)
  expect tab.has_text(css(".habits"), "brings more") == (count < 3)
}

// The first time in a spendthrift's games that she holds out with this much nerve.
fn holding_out_with(nerve: Int) -> Game {
  for seed in 0..20 {
    found = players.try_to_reach(Game(:poppy, seed), players.spendthrift_move, state => {
      state.stage is :bargaining(_, some(_)) and haggling.nerve(state.goods.trades) == nerve
    })

    if found is some(moment) { return moment }
  }

  panic("some game should have such a moment")
}

test "she's said to grow bolder only until her nerve is at its limit" {
  nerve = each(5, 6)
  tab = open_game(holding_out_with(nerve))
  expect body(tab).contains("she’ll be bolder") == (nerve < 6)
  expect tab.has_text(css(".habits"), "It grows") == (nerve < 6)
}
