// Shortcuts to games that would take many moves to reach. Only game.stet's own files may set a
// Game's fields, so these can't be with the rest in sample_games.tests.

// As if you had bought all the junk that's in its spot, for a peanut each.
pub fn with_all_junk(take game: Game) -> Game {
  for id in game.goods.at(:home) {
    if game.goods.trinkets[id].kind.owner is none and game.free_slot(id) is none {
      game.goods.stock(Food { peanuts: 1 })
      game.goods.move(id, :magpie)
      game.goods.exchange(id, Food { peanuts: 1 }, :first_offer)
    }
  }

  game
}

// As if it were dusk, with this many youngsters on the sill and this many peanuts more.
pub fn with_beggars(take game: Game, youngsters: Beggars, peanuts: Size) -> Game {
  game.goods.stock(Food { peanuts })
  game.softness = 3 * youngsters
  game.stage = :begging(youngsters)
  game
}
