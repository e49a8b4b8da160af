// Looks ahead for the player: what a trade teaches the magpie, and where it sends her next.
import ./errands
import ./food { Food, Reward, cheese_value, saucer_limit }
import ./game { Game }
import ./looks { Feature }
import ./needs { Verdict }
import ./tastes { Tastes, Worth }
import ./trades { Trade }
import ./trinkets { Place }

pub data Shift { key feature: Feature, before: Worth, after: Worth }

// What a plan supposes will become of the food on the saucer.
pub type Premise = no_offer_yet | she_accepts | she_leaves | nothing_on_sale

// What she'll go after, with its place and its verdict as they'll be when she chooses it.
pub data Target { trinket: Size, place: Place, verdict: Verdict }

pub data Plan { premise: Premise, target: Target? = none }

// A saucer for each value that you could put out on this visit, including nothing.
pub fn possible_saucers(state: Game) -> List<Food> {
  if state.stage is not :bargaining(_, _) { return [] }
  List
    .filled_by(saucer_limit + 1, value => {
      cheese = min(state.goods.pantry.cheese, value / cheese_value)
      Food { cheese, peanuts: value - cheese * cheese_value }
    })
    .filter(saucer => state.goods.pantry.covers(saucer))
}

// If this is your last offer, and too low for her, gives the game once she has left.
fn after_leaving(state: Game, saucer: Food) -> Game? {
  if state.stage is not :bargaining(_, some(_)) { return none }
  var tried = state
  tried.play(:offer(saucer))
  if tried.stage is :flown_off(_) { tried } else { none }
}

// Her trades as they would be if she accepted what's on the saucer.
fn history_with(state: Game, saucer: Food) -> List<Trade> {
  var history = state.goods.trades
  if state.stage is :bargaining(id, _) and Reward.of(saucer.value()) is some(reward) {
    history.push(Trade { trinket: id, look: state.goods.trinkets[id].look(), reward })
  }

  history
}

// The lesson of the trade that's on offer, or of the one that was just made.
pub fn lesson(state: Game, saucer: Food) -> List<Shift> {
  past = state.goods.trades
  (id, earlier_count) = match state.stage {
    :bargaining(offered, _) => (offered, past.size)
    :traded(sold) => (sold, past.size - 1)
    else => return []
  }

  would_leave = after_leaving(state, saucer) is not none
  before = Tastes(past[..earlier_count])
  after = if would_leave { Tastes(past) } else { Tastes(history_with(state, saucer)) }
  state.goods.trinkets[id].look()
    .features()
    .map(feature => Shift { feature, before: before.worth(feature), after: after.worth(feature) })
}

pub fn plan(state: Game, saucer: Food) -> Plan {
  if state.stage is not :bargaining(_, _) {
    return Plan { premise: :nothing_on_sale, target: target(state, state.goods.trades) }
  }

  if saucer.value() == 0 { return Plan { premise: :no_offer_yet } }

  // If she leaves, she chooses with this trinket in her nest, and not on its way to your shelf.
  if after_leaving(state, saucer) is some(left) {
    return Plan { premise: :she_leaves, target: target(left, left.goods.trades) }
  }

  Plan { premise: :she_accepts, target: target(state, history_with(state, saucer)) }
}

// There's no telling while she's on an errand.
fn target(state: Game, history: [Trade]) -> Target? {
  if state.is_won() or state.stage is :flying_out(_) | :flying_back(_) { return none }
  errand = try errands.choose(history, state.sightings())
  id = errand.trinket
  Target { trinket: id, place: state.goods.places[id], verdict: needs.verdict(state, id) }
}

// Whether this would be her very next errand if you gave it back now.
pub fn would_steal_again(take state: Game, id: Size) -> Bool {
  state.play(:give_back(id))
  plan(state, Food {}).target?.trinket == id
}
