import test_tabs { BrowserTab, css, role }
import ../helpers {
  await_visit, body, heading, in_chimes, main_button, open_game, open_save, pantry, pay, saved_game,
  store_game,
}
import ../rules/players
import ../rules/sample_games {
  after, first_game_on_night, gold_marble, night_6_with_spoon_kept, red_chip_at_cafe,
  red_crystals_at_kiln, save_from_before_favors, sugar_spoon,
}

with test_tabs

const ask_for_marble = "Ask Luis for the gold marble from the duck pond"

fn shelf(tab: BrowserTab) -> Int { tab.count(css(".shelf .trinket")) }

fn ask(tab: BrowserTab, piece: Size) {
  tab.click(css("#favor-{piece}"))
  tab.click("Make the swap")
}

test "on night 2 each neighbor says that you have too little junk" {
  tab = open_game(first_game_on_night(2))
  expect tab.texts(css(".price")) == [4, 3, 3].map(count => "A favor costs {count} pieces of junk.")
  expect tab.texts(css(".excuse")) == List.filled(3, Text("You have too little junk: 2 pieces."))
  expect tab.count(css(".pieces")) == 0 and not body(tab).contains("favor")
}

test "in a game from before there were favors, Luis swaps the gold marble for the junk that's shown" {
  tab = open_save(save_from_before_favors)
  expect tab.texts(css(".price")) == [6, 3, 3].map(count => "A favor costs {count} pieces of junk.")
  expect tab.count(css(".chime")) == 3 and in_chimes(tab) == [0, 0, 0]
  expect body(tab).contains("Before bed, you could ask a favor of Luis or Mr. Bell.")

  tab.click(ask_for_marble)
  expect tab.texts(css(".payment li")) == ["Violet glass chip", "Silver toy block", "Violet marble"]
  expect shelf(tab) == 4
  tab.click("Make the swap")
  expect tab.is_visible("Luis fetches the gold marble. It’s on your shelf.")

  if each(false, true) { tab.reload() }
  expect in_chimes(tab) == [0, 3, 0] and shelf(tab) == 2
  expect tab.is_visible(role(:img, "White crayon"))
    and tab.is_visible(css("#shelved-{gold_marble}"))
  expect tab.count(css(`.spot[data-tip="The gold marble was here. It’s on your shelf."] .gap`)) == 1
  expect pantry(tab) == ["worth 1 · 12 left", "worth 3 · 4 left"]
  expect tab.texts(css(".plan strong")) == ["Mr. Bell’s gold pocket watch"]
  expect tab.texts(css(".excuse")) == List.filled(3, Text("You’ve had tonight’s favor."))
  expect tab.count(css(`.spot[data-tip$="It’s in Luis’s wind chime."] .gap`)) == 3
}

test "Luis says why he won't help, and offers five things once he has his spoon back" {
  tab = open_game(night_6_with_spoon_kept())
  expect tab.texts(css(".neighbor-luis .excuse")) == ["Luis won’t help while missing something."]

  tab.click("Give it back to Luis")
  expect tab.texts(css(".neighbor-luis .pieces span")) == [
    "Green crystal from Luis’s café",
    "Red glass chip from Luis’s café",
    "Gold bottle cap from the duck pond",
    "Gold marble from the duck pond",
    "Blue tile from the duck pond",
  ]
}

test "a neighbor with no hearts, or with nothing to fetch, says so" {
  var state = night_6_with_spoon_kept()
  players.play_until_night(edit state, 9, kept: sugar_spoon)
  expect open_game(state).texts(css(".excuse"))[..2] == [
    "Mrs. Okafor can’t fetch anything that you still need.",
    "Luis has no hearts left, and won’t help.",
  ]
}

test "when Luis fetches what she was going for, the forecast moves on, and comes true" {
  tab = open_game(first_game_on_night(7))
  expect tab.attribute(css(".route circle"), "cx") == "644"
  ask(tab, red_chip_at_cafe)
  expect tab.attribute(css(".route circle"), "cx") == "724"
  tab.click("Go to bed")
  expect body(tab) == "She’s making straight for Mr. Bell’s shed."
  expect tab.count(css(".price")) == 3 and tab.count(css(".pieces, .excuse")) == 0
}

test "a spare piece becomes junk, and pays for a favor, once its slot has been filled" {
  var state = after(first_game_on_night(3), [:ask_favor(gold_marble)])
  players.play_until_night(edit state, 8, kept: gold_marble)
  tab = open_game(state)
  await_visit(tab, button: "Go to bed")
  for _ in 0..2 {
    pay(tab, 1)
    if main_button(tab) != "Watch where she goes" { tab.click(css("#main-choice")) }
    await_visit(tab)
  }

  expect heading(tab) == "A gold bottle cap" and tab.texts(css(".date")) == ["Day 9, afternoon"]
  expect body(tab).starts_with("It’s no use for the mosaic.")
  pay(tab, 1)
  expect tab.is_visible("Gold marble: Set it in the mosaic")
  tab.click("Gold bottle cap: Set it in the mosaic")
  expect not tab.is_visible("Gold marble: Set it in the mosaic")

  tab.click("Call it a day")
  tab.click(css("#favor-{red_crystals_at_kiln[0]}"))
  expect tab.texts(css("dialog h2")) == ["Ask Mr. Bell for the red crystal?"]
  expect tab.texts(css(".payment li")) == [
    "Violet marble", "Silver marble", "Silver tile", "Gold marble", "Violet glass chip",
    "White glass chip",
  ]
}

test "a favor can bring the last piece" {
  tab = open_game(first_game_on_night(10))
  ask(tab, red_crystals_at_kiln[1])
  tab.click("Red crystal: Set it in the mosaic")
  expect body(tab).starts_with("It took 10 days and 30 trades. She stole 9 times")
  expect shelf(tab) == 4 and tab.count(css(".pieces, .excuse")) == 0
}

test "a favor can be asked, and its piece set, with the keys alone" {
  set_time_limit(120s)
  tab = open_game(first_game_on_night(4))
  for _ in 0..20 {
    if not tab.is_focused(ask_for_marble) { tab.press("tab") }
  }

  for key in ["enter", "tab", "enter"] { tab.press(key) }
  expect in_chimes(tab) == [0, 3, 0] and tab.is_focused(css("#shelved-{gold_marble}"))
  tab.press("enter")
  expect saved_game(tab)?.goods.places.get(gold_marble) is some(:mosaic(_))
}

test "N never asks for a favor, and backing out of one changes nothing" {
  state = first_game_on_night(4)
  tab = open_game(state)
  tab.click(ask_for_marble)
  for key in ["n", "enter"] { tab.press(key) }
  if each(false, true) { tab.press("escape") } else { tab.click("Keep my junk") }
  expect saved_game(tab) == state and tab.is_focused(ask_for_marble)

  tab.press("n")
  expect heading(tab) == "Off she goes" and shelf(tab) == 4
}

test "when a favor has brought the last piece, the main button or N sets it, and wins that night" {
  var state = first_game_on_night(3)
  tab = open_game(state)
  tab.click("Ask Luis for the blue tile from the duck pond")
  tab.click("Make the swap")
  expect main_button(tab) == "Go to bed"
  tab.click("Blue tile: Set it in the mosaic")

  state = saved_game(tab) else panic("the game should have been saved")
  players.play_until_night(edit state, 10)
  store_game(tab, state)
  ask(tab, red_crystals_at_kiln[1])
  expect main_button(tab) == "Set it in the mosaic"
  if each(false, true) { tab.press("n") } else { tab.click("Set it in the mosaic") }
  expect body(tab).starts_with("It took 10 days and 30 trades. She stole 9 times")
}
