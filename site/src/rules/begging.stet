// How the magpie learns to send her youngsters begging at dusk.
import ./food { Food }

pub const brood_size = 3

const softness_per_youngster = 3
const max_softness = brood_size * softness_per_youngster

// How soft a touch she takes you for.
pub type Softness = Int where 0 <= it <= max_softness
pub type Beggars = Int where 0 <= it <= brood_size

pub type Lesson = generous_trade | fed | shooed

pub fn learn(softness: Softness, lesson: Lesson) -> Softness {
  match lesson {
    :generous_trade => min(softness + 1, max_softness)
    :fed => min(softness + 2, max_softness)
    :shooed => 0
  }
}

pub fn beggars(softness: Softness) -> Beggars { softness / softness_per_youngster }

// They want a peanut each, but will share a piece of cheese if the peanuts won't go round.
pub fn meal(count: Beggars, pantry: Food) -> Food {
  if pantry.peanuts < count and pantry.cheese > 0 {
    Food { cheese: 1 }
  } else {
    Food { peanuts: count }
  }
}

expect [0, 2, 3, 6, 9].map(softness => beggars(softness)) == [0, 0, 1, 2, 3]
expect learn(3, :fed) == 5 and learn(9, :fed) == 9 and learn(9, :shooed) == 0
expect meal(2, Food { peanuts: 2, cheese: 1 }) == Food { peanuts: 2 }
expect meal(3, Food { peanuts: 2, cheese: 1 }) == Food { cheese: 1 }
