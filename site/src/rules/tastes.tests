const tile = Look { color: :blue, shape: :square, shine: :glossy }
const spoon = Look { color: :silver, shape: :long, shine: :glossy }
const button = Look { color: :red, shape: :round, shine: :dull }

fn paid(look: Look, reward: Reward) -> Trade { Trade { trinket: 0, look, reward } }

test "before any trade, she expects two peanuts for anything" (look: Look) {
  expect Tastes([]).expected(look) == 200
}

test "a rich reward for a tile rubs off on a spoon that has the same shine" {
  tastes = Tastes([paid(tile, 8)])
  expect tastes.expected(tile) == 500
  expect tastes.expected(spoon) == 275
  expect tastes.expected(button) == 200
}

test "the latest trade counts for the most" {
  expect Tastes([paid(tile, 8), paid(tile, 1)]).expected(tile) == 300
  expect Tastes([paid(tile, 1), paid(tile, 8)]).expected(tile) == 475
}
