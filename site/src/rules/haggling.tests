import ./looks { Look }

fn paid(reward: Reward, haggle: Haggle = :first_offer) -> Trade {
  Trade { trinket: 0, look: Look { color: :blue, shape: :square, shine: :glossy }, reward, haggle }
}

test "generous trades and raised offers embolden her, and standing firm undoes it" {
  expect nerve([paid(1), paid(2)]) == 0
  expect nerve([paid(3), paid(9), paid(2, haggle: :raised)]) == 3
  expect nerve([paid(3), paid(3), paid(3), paid(3, haggle: :stood_firm)]) == 1
  expect nerve(List.filled(9, paid(5)) + [paid(1, haggle: :stood_firm)]) == 4
}

test "her price grows with her nerve, but always fits on the saucer" {
  expect [0, 1, 2, 3, 4, 5, 6].map(level => asking_price(400, level)) == [1, 1, 2, 3, 4, 4, 5]
  expect asking_price(900, 6) == 9
}

test "she holds out once, and then comes down by one peanut at most" {
  expect answer(4, 4, none) == :accept(:first_offer)
  expect answer(4, 3, none) == :hold_out
  expect answer(4, 3, 3) == :accept(:stood_firm)
  expect answer(4, 3, 1) == :accept(:raised)
  expect answer(4, 2, 1) == :fly_off
}
