import ./rules/mosaic { Pattern }
import ./rules/players { Player }

// The moves that setting everything on the shelf by hand would take, and the game after them.
fn set_by_hand(take state: Game) -> (List<Move>, Game) {
  var moves = List<Move>()
  for id in 0..state.goods.trinkets.size {
    if state.allows(:set_piece(id)) { moves.push(:set_piece(id)) }
    state.play(:set_piece(id))
  }

  (moves, state)
}

// The moves that the main button makes until the night, or the game, is over.
fn presses(take state: Game) -> List<Move> {
  var moves = List<Move>()
  while not moves.has(:sleep) and not state.is_won() {
    choice = main_choice(state, Food {}) else panic("there's always a choice at night")
    if not state.allows(choice.move) { panic("the main button should work") }
    moves.push(choice.move)
    state.play(choice.move)
  }

  moves
}

// The player leaves on the shelf each trinket whose bit is set in `kept`, even a neighbor's.
test "at night the main button finishes the mosaic if the shelf can, and otherwise goes to bed" (
  player: Player,
  pattern: Pattern,
  seed: u16,
  kept: u64,
) {
  set_time_limit(120s)
  var state = Game(pattern, seed)
  while not state.is_won() {
    if state.stage is :night(_) {
      (by_hand, finished) = set_by_hand(state)
      if finished.pieces_set() == 12 {
        expect presses(state) == if finished.is_won() { by_hand } else { by_hand + [Move.sleep] }
        return
      }

      expect presses(state) == [Move.sleep]
    }

    state.play(players.next_turn(player, state))
    for id in state.goods.at(:shelf).filter(other => (kept >> other) & 1 == 0) {
      for move in [Move.set_piece(id), :give_back(id)] { state.play(move) }
    }
  }
}
