// How the magpie learns to hold out, and what she says to an offer.
import ./food { Reward, saucer_limit }
import ./tastes { Worth, crumbs_per_peanut }
import ./trades { Haggle, Trade }

pub const max_nerve = 6

// With this much nerve, she asks for all that she expects. With more, she asks for more still.
const full_price_nerve = 5

pub type Nerve = Int where 0 <= it <= max_nerve
pub type Answer = accept(Haggle) | hold_out | fly_off

pub fn nerve(history: [Trade]) -> Nerve {
  var level: Nerve = 0
  for trade in history { level = (level + nerve_gained(trade)).clamp(0, max_nerve) }
  level
}

fn nerve_gained(trade: Trade) -> Int {
  match trade.haggle {
    :raised => 1
    :stood_firm => -2
    :first_offer => if trades.is_generous(trade.reward) { 1 } else { 0 }
  }
}

pub fn asking_price(expected: Worth, level: Nerve) -> Reward {
  (expected * level).ceil_div(full_price_nerve * crumbs_per_peanut).clamp(1, saucer_limit)
}

// `refused` is the offer that she has already turned down for this trinket, if there was one. The
// second offer is the last, and for that she comes down by a peanut.
pub fn answer(price: Reward, offer: Reward, refused: Reward?) -> Answer {
  claim if offer >= price { result is :accept(_) }

  // She never leaves without giving you a second chance, and never haggles forever.
  claim if refused is none { result != :fly_off } else { result != :hold_out }

  first = refused else return if offer >= price { :accept(:first_offer) } else { :hold_out }
  if offer < price - 1 { return :fly_off }
  :accept(if offer > first { :raised } else { :stood_firm })
}
