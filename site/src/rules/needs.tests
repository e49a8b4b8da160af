import ./mosaic { Pattern }
import ./players
import ./sample_games { after, one_peanut }

test "what's on the sill is called a piece just when it can be set" (pattern: Pattern, seed: u16) {
  set_time_limit(120s)
  var state = Game(pattern, seed)
  while not state.is_won() {
    if state.stage is :bargaining(id, _) {
      expect (verdict(state, id) == :piece) == (state.free_slot(id) is not none)
    }

    state.play(players.next_move(:miser, state))
  }
}

// The game once you've set, one by one, each of these that you can.
fn with_set(take state: Game, ids: [Size]) -> Game {
  for id in ids { state.play(:set_piece(id)) }
  state
}

// You buy everything, and set a trinket only if its bit is set in `used`.
test "a spare is what has a slot now, and none once you've bought hers and set all that you have" (
  pattern: Pattern,
  seed: u16,
  used: u64,
) {
  set_time_limit(120s)
  var state = Game(pattern, seed)
  while state.day < 12 and not state.is_won() {
    if state.stage is :bargaining(_, _) | :night(_) {
      bought = after(state, [one_peanut])
      tidied = with_set(bought, bought.goods.at(:shelf))
      for id in state.goods.at(:home) {
        expect verdict(state, id)
          == if state.goods.trinkets[id].kind.owner is not none {
            :owned
          } else if state.free_slot(id) is none {
            :junk
          } else if tidied.free_slot(id) is none {
            :spare
          } else {
            :piece
          }
      }
    }

    state.play(players.next_turn(:miser, state))
    state = with_set(state, state.goods.at(:shelf).filter(id => (used >> id) & 1 == 1))
  }
}
