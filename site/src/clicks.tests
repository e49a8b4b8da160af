import test_tabs { css, open_tab }
import ./helpers { body, open_game }
import ./rules/food { Food }
import ./rules/game { Move }
import ./rules/sample_games { after, first_game, next_visit }

with test_tabs

test "a double click makes just one choice" {
  tab = open_tab("/")
  tab.click("Add peanut")
  tab.double_click("Offer 1")
  expect body(tab).ends_with("The blue tile is on your shelf.")
}

test "a double click on the shelf sets just one piece" {
  // Paying well for the tile sends her after a blue toy block, which then lies beside it.
  three_peanuts = Move.offer(Food { peanuts: 3 })
  tab = open_game(after(first_game(), [three_peanuts] + next_visit + [three_peanuts]))
  expect tab.texts(css(".shelf button")) == ["Set it", "Set it"]
  tab.double_click("Blue tile: Set it in the mosaic")
  expect tab.texts(css(".progress")) == ["1 of 12 pieces"]
}
