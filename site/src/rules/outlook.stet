// The rule for choosing an errand, in terms of the whole game. Only claims use this file, and it
// shares none of the code that weighs errands, so that a slip there can't change both.
import ./game { Game }
import ./lane { nest_effort }
import ./tastes { crumbs_per_peanut, expected_reward }

// The effort of fetching this trinket on this day, or none if it's out of her reach. Anything that
// she takes to her nest stays there until the following day.
pub spec fn effort_for(state: Game, id: Int, day: Int) -> Int? {
  match try state.goods.places.get(id) {
    :home => {
      circling = crumbs_per_peanut * state.goodwill.times_returned(id)
      state.goods.trinkets[id].site.effort + circling
    }
    :nest(since_day) if since_day < day => nest_effort
    else => none
  }
}

spec fn gain_from(state: Game, id: Int, day: Int) -> Int? {
  effort = try effort_for(state, id, day)
  expected_reward(state.goods.trades, state.goods.trinkets[id].look()) - effort
}

// It's in her reach, nothing there has a better gain, and nothing earlier has as good a one.
pub spec fn is_best_errand(state: Game, id: Int, day: Int) -> Bool {
  best = gain_from(state, id, day) else return false
  every other in 0..state.goods.places.size {
    if gain_from(state, other, day) is some(gain) { gain < best or (gain == best and id <= other) }
  }
}

pub spec fn has_something_to_fetch(state: Game, day: Int) -> Bool {
  any id in 0..state.goods.places.size { effort_for(state, id, day) is not none }
}

// Two games with the same trades and the same view of the lane send her to the same trinket,
// however their mosaics, shelves, chimes, favors, pantries, owners and hearts differ.
pub proof fn only_trades_and_the_lane_sway_her(one: Game, other: Game, chosen: Int, day: Int) {
  require one.goods.trades == other.goods.trades
  require one.goods.trinkets.size == other.goods.trinkets.size
  require every id, trinket in one.goods.trinkets {
    (here, there) = (one.goods.places[id], other.goods.places[id])
    trinket.look() == other.goods.trinkets[id].look()
      and trinket.site == other.goods.trinkets[id].site
      and (here == there or (here.is_safe() and there.is_safe()))
  }

  require is_best_errand(one, chosen, day)

  claim every id: Int { is_best_errand(other, id, day) == (id == chosen) }
}
