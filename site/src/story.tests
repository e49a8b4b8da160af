import ./rules/mosaic { Pattern }
import ./rules/players

// You buy each trinket whose bit is set in `bought`, and set it only if its bit is set in `used`.
test "all that the sill says of a thing from her nest comes true" (
  pattern: Pattern,
  seed: u16,
  bought: u64,
  used: u64,
) {
  set_time_limit(120s)
  var state = Game(pattern, seed)
  while state.day < 25 and not state.is_won() {
    if state.stage is :bargaining(id, _) and state.unsold.has(id) {
      var tidied = copy state
      for piece in state.goods.at(:shelf) { tidied.play(:set_piece(piece)) }
      (at_once, once_tidied) = (state.would_give_up(id), tidied.would_give_up(id))
      said = tell(state).body
      expect said.contains("wind chime") == at_once and said.contains("no use") == at_once
      expect said.contains("until you’ve set yours") == (once_tidied and not at_once)
      expect said.starts_with("You already have") == (once_tidied and not at_once)
      expect said.contains("never gives up") == not once_tidied
    }

    is_refused = state.stage is :bargaining(id, _) and (bought >> id) & 1 == 0
    state.play(if is_refused { :wave_off } else { players.next_turn(:miser, state) })
    for id in state.goods.at(:shelf).filter(other => (used >> other) & 1 == 1) {
      state.play(:set_piece(id))
    }
  }
}
