import json
import ./players { first_game_on_night }

fn prices(state: Game) -> List<Int> { Neighbor.all.map(neighbor => price(state, neighbor)) }

test "each theft adds to its own neighbor's price, even once the thing has been given back" {
  expect prices(Game(:poppy, 5)) == [3, 3, 3]
  expect prices(first_game_on_night(2)) == [4, 3, 3]
  expect prices(first_game_on_night(4)) == [6, 3, 3]
}

// The last version without favors wrote this.
pub const save_from_before_favors: Str = embed "../samples/night_4.json"

test "a game that was saved before there were favors has its thefts counted" {
  state = json.decode<Game>(save_from_before_favors)
  expect state == first_game_on_night(4) and prices(state) == [6, 3, 3]
}
