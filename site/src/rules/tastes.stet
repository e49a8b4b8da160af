// What the magpie believes that things are worth. She works it out from her trades alone.
import ./food { Reward, saucer_limit }
import ./looks { Feature, Look }
import ./trades { Trade }

// Beliefs and efforts are counted in crumbs, so that they stay whole numbers.
pub const crumbs_per_peanut = 100
pub const first_guess = 2 * crumbs_per_peanut
pub const top_worth = saucer_limit * crumbs_per_peanut

pub type Worth = Int where crumbs_per_peanut <= it <= top_worth

pub type Tastes { learned: Map<Feature, Worth> = Map() }

// What these trades have taught her about a feature, in crumbs. It starts at 2 peanuts, and each
// trade of something that has it, from the first to the last, moves it halfway to the price.
pub spec fn taught_worth(history: [Trade], feature: Feature) -> Int {
  latest = history.last() else return 200
  before = taught_worth(history[..history.size - 1], feature)
  if latest.look.has(feature) { (before + 100 * latest.reward) / 2 } else { before }
}

// The reward that these trades lead her to expect for a trinket, in crumbs.
pub spec fn expected_reward(history: [Trade], look: Look) -> Int {
  color = taught_worth(history, :color(look.color))
  shape = taught_worth(history, :shape(look.shape))
  shine = taught_worth(history, :shine(look.shine))
  (color + color + shape + shine) / 4
}

pub fn Tastes.new(history: [Trade]) -> Tastes {
  // She learns from every trade, in order, and from nothing else.
  claim every feature: Feature { result.worth(feature) == taught_worth(history, feature) }
  claim every look: Look { result.expected(look) == expected_reward(history, look) }

  var tastes = Tastes {}
  for trade in history { tastes.learn(trade.look, trade.reward) }
  tastes
}

pub fn Tastes.worth(self, feature: Feature) -> Worth { @learned.get(feature) else first_guess }

// The reward that she expects for a trinket is the average worth of its three features, in which
// the color counts twice.
pub fn Tastes.expected(self, look: Look) -> Worth {
  (2 * @worth(:color(look.color)) + @worth(:shape(look.shape)) + @worth(:shine(look.shine))) / 4
}

pub fn Tastes.learn(edit self, look: Look, reward: Reward) {
  spec paid = reward * crumbs_per_peanut

  // The trinket's own features move halfway to what was paid, and no others move.
  claim every feature: Feature {
    before = (old self).worth(feature)
    @worth(feature) == if look.has(feature) { (before + paid) / 2 } else { before }
  }

  // Paying a single peanut never makes her keener on anything.
  claim if reward == 1 {
    every other: Look { @expected(other) <= (old self).expected(other) }
  }

  @move_halfway(:color(look.color), reward)
  @move_halfway(:shape(look.shape), reward)
  @move_halfway(:shine(look.shine), reward)
}

fn Tastes.move_halfway(edit self, feature: Feature, reward: Reward) {
  @learned[feature] = (@worth(feature) + reward * crumbs_per_peanut) / 2
}

// She never gets an idea that you didn't give her: a feature's worth stays between the least and
// the most that you've paid for it, counting her first guess as a price.
pub proof fn worth_stays_within_prices(history: [Trade], feature: Feature, least: Int, most: Int) {
  require least <= 2 <= most
  require every trade in history {
    if trade.look.has(feature) { least <= trade.reward <= most }
  }

  claim 100 * least <= taught_worth(history, feature) <= 100 * most
}

// Had you paid more for the same things, she wouldn't think less of any feature.
pub proof fn paying_more_never_puts_her_off(mean: [Trade], generous: [Trade], feature: Feature) {
  require mean.size == generous.size
  require every i, trade in mean {
    trade.look == generous[i].look and trade.reward <= generous[i].reward
  }

  claim taught_worth(mean, feature) <= taught_worth(generous, feature)
}
