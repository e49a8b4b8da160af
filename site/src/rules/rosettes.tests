import ./players

test "a miser is in time through day 8, and honest through the fourth theft" {
  var state = Game(:poppy, 1)
  while not state.is_won() {
    state.play(players.next_move(:miser, state))
    expect Rosette.punctual.is_in_reach(state) == (state.day < 9)
    expect Rosette.honest.is_in_reach(state) == (state.thefts < 5)
  }

  expect Rosette.all.filter(rosette => rosette.is_in_reach(state)) == [:neighborly]
}

test "waving everything off soon costs the neighbors' rosette" {
  var state = Game(:poppy, 1)
  while state.day < 4 {
    for move in [game.Move.wave_off, :carry_on, :sleep, :pick_up, :land] { state.play(move) }
  }

  expect not Rosette.neighborly.is_in_reach(state)
}
