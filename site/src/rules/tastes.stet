// What the magpie believes that things are worth. She works it out from her trades alone.
import ./food { Reward, saucer_limit }
import ./looks { Feature, Look }
import ./trades { Trade }

// Beliefs and efforts are counted in crumbs, so that they stay whole numbers.
pub const crumbs_per_peanut = 100
pub const first_guess = 2 * crumbs_per_peanut
pub const top_worth = saucer_limit * crumbs_per_peanut

pub type Worth = Int where crumbs_per_peanut <= it <= top_worth

pub type Tastes { learned: Map<Feature, Worth> = Map() }

pub fn Tastes.new(history: [Trade]) -> Tastes {
  var tastes = Tastes {}
  for trade in history { tastes.learn(trade.look, trade.reward) }
  tastes
}

pub fn Tastes.worth(self, feature: Feature) -> Worth { @learned.get(feature) else first_guess }

// The reward that she expects for a trinket is the average worth of its three features, in which
// the color counts twice.
pub fn Tastes.expected(self, look: Look) -> Worth {
  (2 * @worth(:color(look.color)) + @worth(:shape(look.shape)) + @worth(:shine(look.shine))) / 4
}

pub fn Tastes.learn(edit self, look: Look, reward: Reward) {
  spec paid = reward * crumbs_per_peanut

  // The trinket's own features move halfway to what was paid, and no others move.
  claim every feature: Feature {
    before = (old self).worth(feature)
    @worth(feature) == if look.has(feature) { (before + paid) / 2 } else { before }
  }

  // Paying a single peanut never makes her keener on anything.
  claim if reward == 1 {
    every other: Look { @expected(other) <= (old self).expected(other) }
  }

  @move_halfway(:color(look.color), reward)
  @move_halfway(:shape(look.shape), reward)
  @move_halfway(:shine(look.shine), reward)
}

fn Tastes.move_halfway(edit self, feature: Feature, reward: Reward) {
  @learned[feature] = (@worth(feature) + reward * crumbs_per_peanut) / 2
}
