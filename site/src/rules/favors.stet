// What a neighbor will fetch for you at night, and how much junk it costs.
import ./game { Game }
import ./lane { Neighbor }

pub const base_price = 3

// The price is in pieces of junk.
pub fn price(state: Game, neighbor: Neighbor) -> Int {
  base_price + state.goodwill.thefts_from(state.goods, neighbor)
}
