import json
import ./game { with_all_junk }
import ./mosaic { Pattern }
import ./players { Player, play_until_night }
import ./sample_games {
  blue_tile, first_game, first_game_on_night, gold_cap, gold_marble, green_earring,
  night_6_with_spoon_kept, red_chip_at_cafe, red_chip_at_shed, red_crystals_at_kiln,
  save_from_before_favors, sugar_spoon,
}

fn titles(state: Game, ids: [Size]) -> List<Text> {
  ids.map(id => state.goods.trinkets[id].title())
}

fn is_refused(take state: Game, piece: Size) -> Bool {
  before = copy state
  state.play(:ask_favor(piece))
  not before.allows(:ask_favor(piece)) and state == before
}

fn is_all_refused(state: Game) -> Bool {
  List.filled_by(state.goods.trinkets.size, id => is_refused(state, id)).all(refused => refused)
}

fn prices(state: Game) -> List<Int> { Neighbor.all.map(neighbor => price(state, neighbor)) }

test "each theft adds to its own neighbor's price, even once the thing has been given back" {
  expect prices(first_game()) == [3, 3, 3]
  expect prices(first_game_on_night(2)) == [4, 3, 3]
  expect prices(first_game_on_night(4)) == [6, 3, 3]
}

test "a game that was saved before there were favors has its thefts counted" {
  state = json.decode<Game>(save_from_before_favors)
  expect state == first_game_on_night(4) and prices(state) == [6, 3, 3]
}

test "on night 2 you have too little junk for anyone" {
  state = first_game_on_night(2)
  expect junk(state).size == 2 and is_all_refused(state)
  expect Neighbor.all.all(neighbor => refusal(state, neighbor) == :too_little_junk)
}

test "on night 4 Luis fetches the gold marble for the first three of your four pieces of junk" {
  var state = each(first_game_on_night(4), json.decode<Game>(save_from_before_favors))
  expect junk(state).size == 4 and refusal(state, :okafor) == :too_little_junk

  state.play(:ask_favor(gold_marble))
  expect titles(state, state.goods.at(:chime(:luis)))
    == ["violet glass chip", "silver toy block", "violet marble"]
  expect titles(state, state.goods.at(:shelf)) == ["white crayon", "gold marble"]
  expect state.goods.pantry.peanuts == 12 and state.goods.pantry.cheese == 4
  expect state.goods.trades.size == 12 and state.thefts == 3
  expect titles(state, [state.next_errand()?.trinket else 0]) == ["gold pocket watch"]
  expect json.try_decode<Game>(json.encode(state)) == state
}

test "Luis won't help until he has his spoon back" {
  var state = night_6_with_spoon_kept()
  expect junk(state).size == 5 and price(state, :luis) == 4
  expect refusal(state, :luis) == :missing_something and is_refused(state, gold_marble)

  state.play(:give_back(sugar_spoon))
  expect refusal(state, :luis) is none
  expect titles(state, pieces(state, :luis))
    == ["green crystal", "red glass chip", "gold bottle cap", "gold marble", "blue tile"]
}

test "if Luis fetches what she was going for, she chooses among what's left" {
  var state = first_game_on_night(7)
  expect state.next_errand()?.trinket == red_chip_at_cafe and price(state, :luis) == 5

  state.play(:ask_favor(red_chip_at_cafe))
  expect titles(state, junk(state)) == ["white glass chip"]
  expect state.next_errand()?.trinket == red_chip_at_shed
  state.play(:sleep)
  expect state.stage == :flying_out(red_chip_at_shed)
}

test "a piece on the shelf isn't junk, and no other can be fetched for its slot" {
  var state = first_game_on_night(4)
  state.play(:ask_favor(gold_marble))
  play_until_night(edit state, 5, kept: gold_marble)
  expect titles(state, junk(state)) == ["white crayon"]

  state = with_all_junk(state)
  expect state.goods.places[gold_cap] == :home and refusal(state, :luis) is none
  expect is_refused(state, gold_cap)
}

test "either red crystal from Mr. Bell wins the game on night 10" {
  crystal = each(red_crystals_at_kiln)
  var state = first_game_on_night(10)
  expect price(state, :bell) == 6
  state.play(:ask_favor(crystal))
  expect not state.is_won()

  state.play(:set_piece(crystal))
  expect state.is_won() and (state.day, state.goods.trades.size, state.thefts) == (10, 30, 9)
  expect junk(state).size == 4
}

test "a second favor is refused that night, even after a reload, and allowed the next" {
  var state = with_all_junk(first_game_on_night(4))
  expect Neighbor.all.all(neighbor => refusal(state, neighbor) is none)
  state.play(:ask_favor(gold_marble))
  expect Neighbor.all.all(neighbor => junk(state).size >= price(state, neighbor))
  expect is_all_refused(state) and is_all_refused(json.decode<Game>(json.encode(state)))

  play_until_night(edit state, 5)
  state.play(:ask_favor(red_crystals_at_kiln[0]))
  expect state.goods.places[red_crystals_at_kiln[0]] == :shelf
}

test "however much junk you have, there are no favors by day or while the youngsters beg" {
  var state = first_game()
  while state.stage is not :begging(_) {
    expect is_all_refused(with_all_junk(state)) == (state.stage is not :night(_))
    state.play(players.next_move(:spendthrift, state))
  }

  state = with_all_junk(state)
  expect is_all_refused(state)
  state.play(:shoo)
  expect not is_all_refused(state)
}

test "nobody fetches from her nest, or what a neighbor owns, or what isn't there at all" {
  var state = first_game()
  state.play(:wave_off)
  play_until_night(edit state, 1)
  state = with_all_junk(state)
  expect state.goods.places[blue_tile] == :nest(1) and refusal(state, :okafor) is none

  // The earring is green and pointed, like two of the poppy's slots.
  expect titles(state, [green_earring]) == ["green earring"]
  for piece in [blue_tile, green_earring, 36] { expect is_refused(state, piece) }
}

test "a neighbor helps with one heart left, but not with none" {
  hearts = each(1, 0)
  var state = night_6_with_spoon_kept()
  play_until_night(edit state, 9 - hearts, kept: sugar_spoon)
  state.play(:give_back(sugar_spoon))
  state = with_all_junk(state)
  expect state.goodwill.hearts(:luis) == hearts and is_refused(state, gold_marble) == (hearts == 0)
  expect refusal(state, :luis) == if hearts == 0 { some(Refusal.no_hearts) } else { none }
}

test "asking whenever you can, the prices follow the thefts, saves read back, and you still win" (
  player: Player,
  pattern: Pattern,
  seed: u16,
) {
  set_time_limit(120s)
  var state = Game(pattern, seed), watched_prices: List<Int> = [3, 3, 3]
  while not state.is_won() and state.day < 60 {
    move = players.next_move(player, state)
    if move == :pick_up and state.stage is :flying_out(id) and state.goods.places[id] == :home {
      if state.goods.trinkets[id].kind.owner is some(owner) { watched_prices[Int(owner)] += 1 }
    }

    if move == :sleep {
      for piece in 0..state.goods.trinkets.size { state.play(:ask_favor(piece)) }
      expect json.try_decode<Game>(json.encode(state)) == state
    }

    state.play(move)
    expect prices(state) == watched_prices
  }

  expect state.is_won()
}
