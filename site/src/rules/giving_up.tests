// What becomes of things that you wave off more than once.
import json
import ./favors
import ./food { Food }
import ./game { Game, Move }
import ./lane { Neighbor }
import ./mosaic { Pattern }
import ./players { choosy_move }
import ./sample_games {
  after, blue_tile, brought_back, choosy_game_at, door_key, first_game, gold_cap, gold_marble,
  green_crystal, next_visit, one_peanut, pocket_watch, red_crystals_at_kiln,
  save_from_before_giving_up, spare_brought_back, violet_marble, white_crayon,
}

fn in_nest(state: Game) -> Int { state.goods.places.count(place => place is :nest(_)) }
fn in_chimes(state: Game) -> List<Size> { state.goods.find(place => place is :chime(_)) }

test "the first time that you wave off the white crayon, it goes to her nest" {
  expect after(choosy_game_at(4, 1), [:wave_off]).goods.places[white_crayon] == :nest(4)

  night = after(choosy_game_at(4, 3), [:wave_off, :carry_on])
  expect night.stage is :night(_) and in_nest(night) == 6 and in_chimes(night).is_empty()
}

test "the second time, it goes to Mr. Bell's chime, and nothing else changes" {
  var state = choosy_game_at(6, 2)
  expect state.stage.held() == white_crayon

  state.play(:wave_off)
  expect state.goods.at(:chime(:bell)) == [white_crayon] and in_nest(state) == 5
  expect state.goods.pantry == Food { peanuts: 26, cheese: 6 }
  expect state.goods.trades.size == 10 and state.thefts == 5
  expect Neighbor.all.map(neighbor => favors.price(state, neighbor)) == [6, 3, 5]
  expect state.next_errand()?.trinket == violet_marble
  expect json.try_decode<Game>(json.encode(state)) == state
}

test "once the violet marble is in Mrs. Okafor's chime, she starts day 7 on something new" {
  state = choosy_game_at(7, 1)
  expect state.goods.at(:chime(:okafor)) == [violet_marble] and state.stage.held() == green_crystal
}

test "what she brings back can still be bought for a peanut" {
  state = after(choosy_game_at(6, 2), [one_peanut])
  expect state.goods.places[white_crayon] == :shelf and in_chimes(state).is_empty()
  expect state.goods.pantry.peanuts == 25 and state.goods.trades.size == 11
}

test "Mr. Bell takes the crayon even while he's missing his watch, or has no hearts" {
  var state = after(choosy_game_at(6, 1), [one_peanut] + next_visit)
  if each(false, true) {
    no_hearts = `"grievances":["bell","bell","bell"]`
    state = json.decode<Game>(json.encode(state).replace(`"grievances":[]`, no_hearts))
    expect state.goodwill.hearts(:bell) == 0
  }

  state.play(:wave_off)
  expect state.goods.places[pocket_watch] == :shelf
  expect state.goods.places[white_crayon] == :chime(:bell)
}

test "waving off all the junk wins the first game in 14 days" {
  var state = first_game()
  while not state.is_won() and state.day < 60 { state.play(choosy_move(state)) }
  expect (state.day, state.goods.trades.size, state.thefts, in_nest(state)) == (14, 21, 9, 9)

  stock = state.goods
  hanging = Neighbor.all.map(neighbor => {
    stock.at(:chime(neighbor))
      .map(id => "{stock.trinkets[id].title()} ({stock.trinkets[id].site.name})")
      .join(", ")
  })

  expect hanging == [
    "violet glass chip (wall), violet marble (porch)",
    "violet glass chip (pond), white glass chip (pond)",
    "white crayon (shed)",
  ]
}

test "in a game that was saved before she could give up, her nest has been turned down once" {
  var state = json.decode<Game>(save_from_before_giving_up)
  expect state.stage.held() == white_crayon and in_chimes(state).is_empty()

  state = after(state, [Move.wave_off] + next_visit + [Move.wave_off])
  expect state.goods.places[white_crayon] == :chime(:bell)
  expect state.goods.places[violet_marble] == :chime(:okafor)
}

test "on a day when she has given up on something, you can still have a favor at its full price" {
  var state = game.with_all_junk(after(choosy_game_at(6, 3), [:wave_off, :carry_on]))
  state.play(:ask_favor(red_crystals_at_kiln[0]))
  expect state.goods.favors.size == 1 and state.goods.at(:chime(:bell)).size == 1 + 5
}

test "a piece that you need, or a neighbor's thing, goes back to her nest each time" {
  id = each(blue_tile, door_key)
  var state = first_game()
  for _ in 0..3 {
    state = after(brought_back(state, id), [:wave_off])
    expect state.goods.places[id] == :nest(state.day)
  }
}

test "she gives up on a spare piece only once its slot has been filled" {
  state = spare_brought_back()
  expect after(state, [:wave_off]).goods.places[gold_cap] == :nest(state.day)
  expect after(state, [:set_piece(gold_marble), :wave_off]).goods.places[gold_cap] == :chime(:luis)
}

test "after weeks of waving off everything, saves read back and the game can still be won" (
  pattern: Pattern,
  seed: u16,
) {
  set_time_limit(120s)
  var state = Game(pattern, seed)
  while state.day < 25 { state = after(state, [Move.wave_off] + next_visit) }
  expect json.try_decode<Game>(json.encode(state)) == state

  while not state.is_won() and state.day < 85 { state.play(choosy_move(state)) }
  expect state.is_won()
}
