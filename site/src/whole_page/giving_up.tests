// What the page says and shows when you wave off something that she has brought back.
import test_tabs { BrowserTab, css }
import ../helpers {
  await_visit, body, heading, in_chimes, notebook_rows, open_game, open_save, pantry, pay,
  saved_game,
}
import ../rules/game { Game }
import ../rules/players
import ../rules/sample_games {
  after, blue_tile, brought_back, choosy_game_at, door_key, first_game, first_game_on_night,
  gold_cap, gold_marble, next_visit, save_from_before_giving_up, spare_brought_back,
}

with test_tabs

const crayon_warning = "If you wave her off, it will hang in Mr. Bell’s wind chime for good."

fn in_nest(tab: BrowserTab) -> Int { tab.count(css(".hoard .trinket")) }

// Waves off everything, until she lands on the morning of this day.
fn waving_off_until(take state: Game, day: Int) -> Game {
  while state.day < day { state = after(state, [game.Move.wave_off] + next_visit) }
  state
}

test "the first time that you wave off the crayon, no chime comes into it" {
  tab = open_game(choosy_game_at(4, 1))
  expect heading(tab) == "A white crayon" and not body(tab).contains("chime")
  tab.click("Wave her off")
  expect heading(tab) == "No deal" and body(tab).contains("takes the white crayon to her nest")

  for _ in 0..2 {
    await_visit(tab)
    tab.click("Wave her off")
  }

  tab.click("Call it a day")
  expect in_nest(tab) == 6 and in_chimes(tab) == [0, 0, 0]
}

test "the sill names Mr. Bell's chime beforehand, and then everything says that the crayon is there" {
  tab = open_game(choosy_game_at(6, 2))
  expect heading(tab) == "A white crayon" and body(tab).ends_with(crayon_warning)
  tab.click("Wave her off")

  if each(false, true) { tab.reload() }
  expect heading(tab) == "She takes the hint"
  expect body(tab).ends_with("crayon in the lane. It now hangs in Mr. Bell’s wind chime for good.")
  expect in_chimes(tab) == [0, 0, 1] and in_nest(tab) == 5
  expect tab.attribute(css(`.spot[transform^="translate(792 432)"]:has(.gap)`), "data-tip")
    == "The white crayon was here. It’s in Mr. Bell’s wind chime."
  expect pantry(tab) == ["worth 1 · 26 left", "worth 3 · 6 left"]
  expect tab.texts(css(".price")) == [6, 3, 5].map(count => "A favor costs {count} pieces of junk.")
  expect tab.texts(css(".plan strong")) == ["a violet marble"]

  tab.click("The lane")
  expect notebook_rows(tab)
    .has("A white crayon | Long, dull | Mr. Bell’s shed | In Mr. Bell’s wind chime")
}

test "the marble goes to Mrs. Okafor's chime, and the forecast moves on, and comes true" {
  tab = open_game(choosy_game_at(6, 3))
  expect heading(tab) == "A violet marble" and body(tab).contains("in Mrs. Okafor’s wind chime")
  tab.click("Wave her off")
  expect body(tab).contains("in Mrs. Okafor’s wind chime") and in_chimes(tab) == [1, 0, 1]
  expect tab.texts(css(".plan strong")) == ["a green crystal"]

  tab.click("Call it a day")
  await_visit(tab, button: "Go to bed")
  expect heading(tab) == "A green crystal"
}

test "a peanut still buys the crayon" {
  tab = open_game(choosy_game_at(6, 2))
  pay(tab, 1)
  expect body(tab).ends_with("The white crayon is on your shelf.") and in_chimes(tab) == [0, 0, 0]
  expect pantry(tab)[0] == "worth 1 · 25 left"
}

test "a game that was saved with the crayon back for the third time carries on" {
  tab = open_save(save_from_before_giving_up)
  expect tab.texts(css(".date")) == ["Day 7, morning"] and in_chimes(tab) == [0, 0, 0]
  expect body(tab).ends_with(crayon_warning)
  tab.click("Wave her off")
  expect in_chimes(tab) == [0, 0, 1]
}

test "the sill says why she won't give up on a piece, or on a neighbor's thing" {
  // By the time that the tile is back, your shelf has enough blue squares without it.
  (id, reason) = each(
    (blue_tile, "You already have pieces for those slots on your shelf."),
    (door_key, "she never gives up on a neighbor’s thing."),
  )

  tab = open_game(brought_back(first_game(), id))
  expect body(tab).contains(reason) and not body(tab).contains("chime")
  tab.click("Wave her off")
  expect heading(tab) == "No deal" and in_nest(tab) == 1 and in_chimes(tab) == [0, 0, 0]
}

test "the sill says that she never gives up on a piece that you still need" {
  tab = open_game(waving_off_until(first_game(), 15))
  expect heading(tab) == "A blue tile" and body(tab).starts_with("It would fit your mosaic!")
  expect body(tab).contains("she never gives up on what an empty slot takes.")
}

test "the sill names a chime for a spare piece as soon as you fill its slot" {
  tab = open_game(spare_brought_back())
  expect body(tab).contains("she won’t give up on this one until you’ve set yours")
  tab.click("Gold marble: Set it in the mosaic")
  expect body(tab).contains("it will hang in Luis’s wind chime")
}

// The gold marble has been on your shelf since night 3, and from day 9 you've waved off everything.
fn cap_back_on_day_13() -> Game {
  var state = first_game_on_night(3)
  state.play(:ask_favor(gold_marble))
  players.play_until_night(edit state, 8, kept: gold_marble)
  waving_off_until(state, 13)
}

test "the sill says that a spare piece is kept only until you've set your own" {
  tab = open_game(cap_back_on_day_13())
  expect heading(tab) == "A gold bottle cap" and tab.texts(css(".date")) == ["Day 13, morning"]
  expect body(tab)
    == "You already have a piece for that slot on your shelf. It’s from her nest, "
      + "and she won’t give up on this one until you’ve set yours. She will take any offer."

  is_set = each(false, true)
  if is_set { tab.click("Gold marble: Set it in the mosaic") }
  expect body(tab).contains("it will hang in Luis’s wind chime") == is_set
  tab.click("Wave her off")
  expect saved_game(tab)?.goods.places.get(gold_cap)
    == if is_set { :chime(:luis) } else { :nest(13) }
}
