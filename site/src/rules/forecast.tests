import ./mosaic { Pattern }
import ./players { Player }
import ./sample_games { first_game }

test "if she accepts an offer, she learns and does what was forecast" (
  player: Player,
  pattern: Pattern,
  seed: u16,
) {
  set_time_limit(120s)
  var state = Game(pattern, seed)
  while state.day < 5 and not state.is_won() {
    move = players.next_move(player, state)
    saucer = if move is :offer(payment) { payment } else { Food {} }
    (shifts, planned) = (lesson(state, saucer), plan(state, saucer))
    state.play(move)
    if move is :offer(_) and state.stage is :traded(_) {
      expect lesson(state, Food {}) == shifts
      expect where_she_goes(state) == planned.target?.trinket
    }
  }
}

test "she leaves just when that was forecast, learns nothing, and goes where was forecast" (
  pattern: Pattern,
  seed: u16,
) {
  set_time_limit(120s)
  var state = Game(pattern, seed)
  while state.day < 5 and not state.is_won() {
    for peanuts in 1..=3 {
      saucer = Food { peanuts }
      var tried = state
      tried.play(:offer(saucer))
      has_left = tried.goods.at(:nest(state.day)).size > state.goods.at(:nest(state.day)).size
      planned = plan(state, saucer)
      expect (planned.premise == :she_leaves) == has_left
      if has_left {
        expect lesson(state, saucer).all(shift => shift.after == shift.before)
        expect where_she_goes(tried) == planned.target?.trinket
        expect plan(tried, Food {}).target == planned.target
      }
    }

    state.play(players.next_move(:spendthrift, state))
  }
}

fn where_she_goes(take state: Game) -> Size? {
  for move in [game.Move.carry_on, :shoo, :sleep] { state.play(move) }
  state.stage.subject()
}

test "there's a possible saucer for just the values that you could put out" {
  var state = first_game()
  state.play(:offer(Food { peanuts: each(1..=6), cheese: each(0, 1) }))
  expect possible_saucers(state).is_empty()
  for move in [game.Move.carry_on, :pick_up, :land] { state.play(move) }

  var values = Set<Int>()
  for peanuts in 0..=state.goods.pantry.peanuts {
    for cheese in 0..=state.goods.pantry.cheese { _ = values.add(Food { peanuts, cheese }.value()) }
  }

  expect Set.of(possible_saucers(state).map(saucer => saucer.value())) == values
}
