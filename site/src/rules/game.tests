import ./sample_games { after, after_a_generous_day, next_visit, one_peanut }

fn from_start(moves: [Move]) -> Game { after(Game(:poppy, 1), moves) }

test "a trade moves both the tile and the food" {
  game = from_start([:offer(Food { peanuts: 2, cheese: 1 })])
  expect game.goods.at(:shelf) == [0]
  expect game.goods.pantry == Food { peanuts: 4 }
  expect game.goods.trades.map(trade => trade.reward) == [5]
}

test "an empty saucer, food that you lack and a second payment all change nothing" {
  expect from_start([:offer(Food {})]) == from_start([])
  expect from_start([:offer(Food { cheese: 2 })]) == from_start([])
  expect from_start([one_peanut, one_peanut]) == from_start([one_peanut])
}

test "a trinket stays at home until she picks it up" {
  // With nothing learned, she goes for the next thing on the wall.
  expect from_start([:wave_off, :carry_on]).goods.places[1] == :home
  expect from_start([:wave_off, :carry_on, :pick_up]).goods.places[1] == :magpie
}

test "what you wave off goes to her nest, and is out of reach until the next day" {
  game = from_start([:wave_off])
  expect game.goods.places[0] == :nest(1) and game.goods.pantry == first_pantry
  expect not game.sightings().any(seen => seen.trinket == 0)

  evening = from_start([Move.wave_off] + next_visit + [one_peanut] + next_visit)
  expect evening.sightings().first_where(seen => seen.trinket == 0)?.effort == 60
}

test "the farther a site is from the sill, the more effort it takes" {
  game = from_start([])
  for seen in game.sightings() {
    expect seen.effort == match game.goods.trinkets[seen.trinket].site {
      :wall => 10
      :porch => 20
      :cafe | :shed => 30
      :pond => 40
      :kiln => 50
    }
  }
}

test "night falls after three errands" {
  day = [one_peanut] + next_visit + [one_peanut] + next_visit + [one_peanut, :carry_on]
  expect from_start(day).stage == :night(false)
  morning = from_start(day + [Move.sleep])
  expect morning.day == 2 and morning.stage is :flying_out(_)
}

test "a piece goes into the mosaic only once it's yours" {
  expect from_start([:set_piece(0)]).goods.places[0] == :magpie
  expect from_start([one_peanut, :set_piece(0), :set_piece(0)]).goods.places[0] == :mosaic(0)
}

// Nine peanuts' worth for the blue tile sends her after whatever is most like it. That's soon
// something of a neighbor's.
fn first_stolen() -> (Game, Size) {
  var game = from_start([:offer(first_pantry)])
  loop {
    game = after(game, next_visit)
    id = game.stage.held() else panic("she should be on the sill")
    if game.thefts == 1 { return (game, id) }
    game.play(:wave_off)
  }
}

test "a neighbor who goes to bed missing something loses a heart, and brings no peanut" {
  var (game, id) = first_stolen()
  owner = game.goods.trinkets[id].kind.owner else panic("it was stolen")
  expect neighbors.missed_by(game.goods, owner) == [id]

  game.play(:wave_off)
  game.stage = :night(false)
  peanuts = game.goods.pantry.peanuts
  game.play(:sleep)
  expect game.goods.pantry.peanuts == peanuts + 5
  for neighbor in lane.Neighbor.all {
    expect game.goodwill.hearts(neighbor) == if neighbor == owner { 2 } else { 3 }
  }
}

test "giving something back fills its gap, and earns cheese only the first time" {
  var (game, id) = first_stolen()
  game.goods.stock(Food { peanuts: 9 })
  for move in [Move.offer(Food { peanuts: 9 }), :give_back(id), :give_back(id)] { game.play(move) }
  expect game.goods.places[id] == :home and neighbors.worried(game.goods).is_empty()
  expect game.goods.pantry.cheese == 1
  expect game.goodwill.reward_for(id) == Food {}

  // Its owner now watches it, which adds a peanut to the effort.
  effort = game.sightings().first_where(seen => seen.trinket == id)?.effort
  expect effort == game.goods.trinkets[id].site.effort + 100
}

test "three generous trades bring a youngster at dusk, and feeding it takes a peanut" {
  var game = after_a_generous_day()
  expect game.stage == :begging(1) and not game.allows(:feed)

  game.goods.stock(Food { peanuts: 2 })
  game.play(:feed)
  expect game.goods.pantry == Food { peanuts: 1 } and game.softness == 5
  game.play(:sleep)
  expect game.errands_today == 1
}

test "shooing the youngsters stops the begging, and costs the morning's errand" {
  var game = after_a_generous_day()
  game.play(:shoo)
  game.play(:sleep)
  expect game.softness == 0 and game.errands_today == 2
}

test "a last offer that's too low loses the trinket, but no food" {
  var game = from_start([])
  game.goods.stock(Food { peanuts: 30 })
  for _ in 0..2 {
    for move in [Move.offer(Food { peanuts: 9 })] + next_visit { game.play(move) }
  }

  (id, pantry) = (game.stage.held() else panic("she should be on the sill"), game.goods.pantry)
  for move in [one_peanut, one_peanut] { game.play(move) }
  expect game.goods.places[id] == :nest(1) and game.goods.pantry == pantry
}
