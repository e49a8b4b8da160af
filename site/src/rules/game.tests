import ./trinkets { Place }

fn after(moves: [Move]) -> Game {
  var game = Game(:poppy, 1)
  for move in moves { game.play(move) }
  game
}

const one_peanut = Move.offer(Food { peanuts: 1 })
const next_visit: List<Move> = [:carry_on, :pick_up, :land]

test "a trade moves both the tile and the food" {
  game = after([:offer(Food { peanuts: 2, cheese: 1 })])
  expect game.goods.at(:shelf) == [0]
  expect game.goods.pantry == Food { peanuts: 4 }
  expect game.goods.trades.map(trade => trade.reward) == [5]
}

test "an empty saucer, food that you lack and a second payment all change nothing" {
  expect after([:offer(Food {})]) == after([])
  expect after([:offer(Food { cheese: 2 })]) == after([])
  expect after([one_peanut, one_peanut]) == after([one_peanut])
}

test "a trinket stays at home until she picks it up" {
  // With nothing learned, she goes for the next thing on the wall.
  expect after([:wave_off, :carry_on]).goods.places[1] == :home
  expect after([:wave_off, :carry_on, :pick_up]).goods.places[1] == :magpie
}

test "what you wave off goes to her nest, and is out of reach until the next day" {
  game = after([:wave_off])
  expect game.goods.places[0] == :nest(1) and game.goods.pantry == first_pantry
  expect not game.sightings().any(seen => seen.trinket == 0)

  evening = after([Move.wave_off] + next_visit + [one_peanut] + next_visit)
  expect evening.sightings().first_where(seen => seen.trinket == 0)?.effort == 100
}

test "night falls after three errands" {
  day = [one_peanut] + next_visit + [one_peanut] + next_visit + [one_peanut, :carry_on]
  expect after(day).stage == :night
  morning = after(day + [Move.sleep])
  expect morning.day == 2 and morning.stage is :flying_out(_)
}

test "a piece goes into the mosaic only once it's yours" {
  expect after([:set_piece(0)]).goods.places[0] == :magpie
  expect after([one_peanut, :set_piece(0), :set_piece(0)]).goods.places[0] == :mosaic(0)
}
