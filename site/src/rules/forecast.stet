// Looks ahead for the player: what a trade teaches the magpie, and where it sends her next.
import ./errands { Errand }
import ./food { Food, Reward, cheese_value, saucer_limit }
import ./game { Game }
import ./looks { Feature }
import ./tastes { Tastes, Worth }
import ./trades { Trade }

pub data Shift { key feature: Feature, before: Worth, after: Worth }

// A saucer for each value that you could put out on this visit, including nothing.
pub fn possible_saucers(state: Game) -> List<Food> {
  if state.stage is not :bargaining(_, _) { return [] }
  List
    .filled_by(saucer_limit + 1, value => {
      cheese = min(state.goods.pantry.cheese, value / cheese_value)
      Food { cheese, peanuts: value - cheese * cheese_value }
    })
    .filter(saucer => state.goods.pantry.covers(saucer))
}

// Whether this is your last offer, and too low for her.
pub fn would_leave(take state: Game, saucer: Food) -> Bool {
  if state.stage is not :bargaining(_, _) { return false }
  state.play(:offer(saucer))
  state.stage is :flown_off(_)
}

// The game to look ahead from, in which she has already gone if this offer would send her away.
pub fn starting_point(take state: Game, saucer: Food) -> Game {
  if would_leave(state, saucer) { state.play(:offer(saucer)) }
  state
}

// Her trades as they would be if she accepted what's on the saucer, unless she would leave instead.
pub fn history_with(state: Game, saucer: Food) -> List<Trade> {
  var history = state.goods.trades
  if would_leave(state, saucer) { return history }
  if state.stage is :bargaining(id, _) and Reward.of(saucer.value()) is some(reward) {
    history.push(Trade { trinket: id, look: state.goods.trinkets[id].look(), reward })
  }

  history
}

// The lesson of the trade that's on offer, or of the one that was just made.
pub fn lesson(state: Game, saucer: Food) -> List<Shift> {
  past = state.goods.trades
  (id, earlier_count) = match state.stage {
    :bargaining(offered, _) => (offered, past.size)
    :traded(sold) => (sold, past.size - 1)
    else => return []
  }

  (before, after) = (Tastes(past[..earlier_count]), Tastes(history_with(state, saucer)))
  state.goods.trinkets[id].look()
    .features()
    .map(feature => Shift { feature, before: before.worth(feature), after: after.worth(feature) })
}

// There's no telling while she's on an errand, or before any food is on offer.
pub fn next_errand(state: Game, saucer: Food) -> Errand? {
  if state.is_won() { return none }
  match state.stage {
    :flying_out(_) | :flying_back(_) => none
    :bargaining(_, _) if saucer.value() == 0 => none
    else => errands.choose(history_with(state, saucer), starting_point(state, saucer).sightings())
  }
}

// Whether this would be her very next errand if you gave it back now.
pub fn would_steal_again(take state: Game, id: Size) -> Bool {
  state.play(:give_back(id))
  next_errand(state, Food {})?.trinket == id
}
