// The rules for a favor, in terms of the whole game. Only claims use this file, and it shares none
// of the code in favors.stet, so that a slip there can't change both.
import ./game { Game }
import ./lane { Neighbor, Site }

pub spec fn fetcher_of(site: Site) -> Neighbor {
  match site {
    :wall | :porch => :okafor
    :cafe | :pond => :luis
    :shed | :kiln => :bell
  }
}

pub spec fn is_junk_on_shelf(state: Game, id: Int) -> Bool {
  state.goods.places.get(id) == :shelf
    and state.goods.trinkets[id].kind.owner is none
    and every index, slot in state.pattern.slots() {
      not slot.takes(state.goods.trinkets[id]) or state.goods.places.has(:mosaic(index))
    }
}

// How much junk comes before this position in the lane's list.
pub spec fn junk_before(state: Game, end: Int) -> Int {
  range_list(0, end).count(id => is_junk_on_shelf(state, id))
}

pub spec fn gaps_for(state: Game, piece: Int, end: Int) -> Int {
  range_list(0, end).count(index => {
    state.pattern.slots()[index].takes(state.goods.trinkets[piece])
      and not state.goods.places.has(:mosaic(index))
  })
}

// How many things on your shelf would go in the same slots as this piece.
pub spec fn rivals_of(state: Game, piece: Int, end: Int) -> Int {
  wanted = state.goods.trinkets[piece]
  range_list(0, end).count(id => {
    other = state.goods.trinkets[id]
    state.goods.places[id] == :shelf
      and other.kind.owner is none
      and (other.color, other.kind.shape) == (wanted.color, wanted.kind.shape)
  })
}

pub spec fn is_wanted(state: Game, piece: Int) -> Bool {
  state.goods.places.get(piece) == :home
    and state.goods.trinkets[piece].kind.owner is none
    and gaps_for(state, piece, state.pattern.slots().size)
      > rivals_of(state, piece, state.goods.trinkets.size)
}

pub spec fn times_stolen(state: Game, id: Int) -> Int {
  state.goodwill.times_returned(id) + Int(state.goods.places[id] != :home)
}

pub spec fn thefts_from(state: Game, neighbor: Neighbor, end: Int) -> Int {
  range_list(0, end).sum(id => {
    if state.goods.trinkets[id].kind.owner == neighbor { times_stolen(state, id) } else { 0 }
  })
}

pub spec fn price_of(state: Game, neighbor: Neighbor) -> Int {
  3 + thefts_from(state, neighbor, state.goods.trinkets.size)
}

pub spec fn is_granted(state: Game, piece: Int) -> Bool {
  trinket = state.goods.trinkets.get(piece) else return false
  neighbor = fetcher_of(trinket.site)
  is_missing_nothing = every id, other in state.goods.trinkets {
    other.kind.owner != neighbor or state.goods.places[id] == :home
  }

  not state.is_won()
    and state.stage is :night(_)
    and every favor in state.goods.favors { favor.night != state.day }
    and is_missing_nothing
    and state.goodwill.hearts(neighbor) >= 1
    and is_wanted(state, piece)
    and junk_before(state, state.goods.trinkets.size) >= price_of(state, neighbor)
}
