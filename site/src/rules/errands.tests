const key_look = Look { color: :gold, shape: :long, shine: :sparkly }
const button_look = Look { color: :red, shape: :round, shine: :dull }
const far_key = Sighting { trinket: 0, look: key_look, effort: 120 }
const near_button = Sighting { trinket: 1, look: button_look, effort: 30 }

fn choice_after(reward: Int) -> Size? {
  choose([Trade { trinket: 9, look: key_look, reward }], [far_key, near_button])?.trinket
}

expect choose([], []) is none

test "with no trades to go by, she takes the shortest flight" {
  expect choose([], [far_key, near_button]) == Errand { trinket: 1, expected: 200, effort: 30 }
}

test "she flies farther only when the reward makes up for it" {
  // The key costs 90 crumbs more to fetch. Three peanuts add 50 to its worth, and four add 100.
  expect choice_after(3) == 1
  expect choice_after(4) == 0
}

test "the ranking starts with her choice" (history: List<Trade>, sightings: List<Sighting>) {
  expect rank(history, sightings).first() == choose(history, sightings)
}

test "a tie goes to the earlier sighting" {
  twins = [near_button, Sighting { ..near_button, trinket: 2 }]
  expect choose([], twins)?.trinket == 1
  expect rank([], twins).map(errand => errand.trinket) == [1, 2]
}
