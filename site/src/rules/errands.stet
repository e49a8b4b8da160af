// How the magpie chooses what to fetch. She's given her past trades and what she can see, and so
// knows nothing of owners, the mosaic or the pantry.
import ./looks { Look }
import ./tastes { Tastes, Worth, expected_reward }
import ./trades { Trade }

// The cost of flying somewhere and back, in crumbs.
pub type Effort = Size

pub data Sighting { trinket: Size, look: Look, effort: Effort }
pub data Errand { key trinket: Size, expected: Worth, effort: Effort }

pub fn Errand.gain(self) -> Int { @expected - Int(@effort) }

pub fn weigh(beliefs: Tastes, sighting: Sighting) -> Errand {
  expected = beliefs.expected(sighting.look)
  Errand { trinket: sighting.trinket, expected, effort: sighting.effort }
}

spec fn promise(history: [Trade], seen: Sighting) -> Int {
  expected_reward(history, seen.look) - seen.effort
}

pub fn choose(history: [Trade], sightings: [Sighting]) -> Errand? {
  claim (result is none) == sightings.is_empty()

  // Nothing that she can see promises more, once the flight is paid for.
  claim if result is some(chosen) {
    every seen in sightings {
      Tastes(history).expected(seen.look) - seen.effort <= chosen.expected - chosen.effort
    }
  }

  // The errand has its own sighting's figures, and a tie goes to the earlier sighting.
  claim if result is some(chosen) {
    any at, best in sightings {
      chosen.trinket == best.trinket
        and chosen.expected == expected_reward(history, best.look)
        and chosen.effort == best.effort
        and every earlier in 0..at {
          promise(history, sightings[earlier]) < promise(history, best)
        }
    }
  }

  beliefs = Tastes(history)
  sightings.map(seen => weigh(beliefs, seen)).max_by(errand => errand.gain())
}

// Lists every errand, starting with the one that she would choose.
pub fn rank(history: [Trade], sightings: [Sighting]) -> List<Errand> {
  beliefs = Tastes(history)
  sightings.map(seen => weigh(beliefs, seen)).sorted_by(errand => -errand.gain())
}
