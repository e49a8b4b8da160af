// What a neighbor will fetch for you at night, and how much junk it costs.
import ./favor_terms { fetcher_of, is_granted, is_junk_on_shelf, is_wanted, junk_before, price_of }
import ./game { Game }
import ./lane { Neighbor }
import ./mosaic { sort_of }
import ./needs
import ./neighbors

pub const base_price = 3

// Why a neighbor can't help.
pub type Refusal =
  | not_night
  | already_asked
  | no_hearts
  | missing_something
  | nothing_to_fetch
  | too_little_junk

// The price is in pieces of junk.
pub fn price(state: Game, neighbor: Neighbor) -> Int {
  claim result == price_of(state, neighbor)
  claim never panics

  // Whatever was stolen has either been given back or is still missed, so a save needs no tally.
  var thefts = 0
  for id, trinket in state.goods.trinkets {
    // This keeps the sum from overflowing.
    invariant 0 <= thefts <= state.goodwill.returns_before(id) + id

    if trinket.kind.owner == neighbor {
      thefts += state.goodwill.times_returned(id) + Int(state.goods.places[id] != :home)
    }
  }

  base_price + thefts
}

// The junk on your shelf, in the lane's order.
pub fn junk(state: Game) -> List<Size> {
  claim result.size == junk_before(state, state.goods.trinkets.size)
  claim every at, id in result { is_junk_on_shelf(state, id) and junk_before(state, id) == at }
  claim every id in 0..state.goods.trinkets.size {
    if is_junk_on_shelf(state, id) { result.get(junk_before(state, id)) == id }
  }

  var found = List<Size>()
  for id, place in state.goods.places {
    if place == :shelf and needs.is_junk(state, id) { found.push(id) }
  }

  found
}

// The junk that this neighbor would take.
pub fn payment(state: Game, neighbor: Neighbor) -> List<Size> {
  spec due = price_of(state, neighbor)
  claim result.size == min(due, junk_before(state, state.goods.trinkets.size))
  claim every at, id in result { is_junk_on_shelf(state, id) and junk_before(state, id) == at }
  claim every id in 0..state.goods.trinkets.size {
    result.has(id) == (is_junk_on_shelf(state, id) and junk_before(state, id) < due)
  }

  var first = junk(state)
  first.truncate(price(state, neighbor))
  first
}

// What this neighbor could fetch, if they were willing.
pub fn pieces(state: Game, neighbor: Neighbor) -> List<Size> {
  claim every id in result {
    is_wanted(state, id) and fetcher_of(state.goods.trinkets[id].site) == neighbor
  }

  claim every id, trinket in state.goods.trinkets {
    if is_wanted(state, id) and fetcher_of(trinket.site) == neighbor { result.has(id) }
  }

  var found = List<Size>()
  for id, trinket in state.goods.trinkets {
    is_there = trinket.site.fetcher == neighbor and state.goods.places[id] == :home
    if is_there and is_needed(state, id) { found.push(id) }
  }

  found
}

// Whether an empty slot would be left for it, once the pieces on your shelf had been set.
fn is_needed(state: Game, id: Size) -> Bool {
  proved require state.goods.places.get(id) == :home
  claim result == is_wanted(state, id)

  sort_of(state.goods.trinkets[id]) is some(sort) and needs.shortfall(state, sort) > 0
}

// A reason that you can't mend comes before one that you can.
pub fn refusal(state: Game, neighbor: Neighbor) -> Refusal? {
  if state.stage is not :night(_) { return :not_night }
  if state.goods.favors.any(favor => favor.night == state.day) { return :already_asked }
  if state.goodwill.hearts(neighbor) == 0 { return :no_hearts }
  if not neighbors.missed_by(state.goods, neighbor).is_empty() { return :missing_something }
  if pieces(state, neighbor).is_empty() { return :nothing_to_fetch }
  if junk(state).size < price(state, neighbor) { return :too_little_junk }
  none
}

pub fn can_fetch(state: Game, piece: Size) -> Bool {
  claim is_granted(state, piece) == (result and not state.is_won())

  trinket = state.goods.trinkets.get(piece) else return false
  neighbor = trinket.site.fetcher
  refusal(state, neighbor) is none and pieces(state, neighbor).has(piece)
}
