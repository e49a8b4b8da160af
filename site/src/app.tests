import test_tabs { css, open_tab, wait }
import ./helpers { body, heading, pantry }

with test_tabs

test "the lane starts with one gap, where the blue tile was" {
  tab = open_tab("/")
  expect tab.count(css(".spot .trinket")) == 35
  expect tab.attribute(css(".spot:has(.gap)"), "data-tip")
    == "The blue tile was here. The magpie has it."
}

test "paying for the tile takes the food from the pantry, and puts the tile on your shelf" {
  tab = open_tab("/")
  expect heading(tab) == "A blue tile on your sill"
  for button in ["Add peanut", "Add peanut", "Add cheese", "Take back peanut"] { tab.click(button) }
  expect tab.count(css(".saucer .peanut")) == 1 and tab.count(css(".saucer .cheese")) == 1
  expect pantry(tab) == ["worth 1 · 5 left", "worth 3 · 0 left"]

  tab.click("Offer 4")
  expect body(tab).ends_with("The blue tile is on your shelf.")
  expect pantry(tab) == ["worth 1 · 5 left", "worth 3 · 0 left"]
  expect tab.count(css(".saucer .morsel")) == 0
}

test "an empty saucer can't be offered, and waving her off costs no food" {
  tab = open_tab("/")
  expect tab.is_disabled("Put out some food")
  tab.click("Add cheese")
  expect tab.is_disabled("Add cheese")

  tab.click("Wave her off")
  expect heading(tab) == "No deal" and tab.count(css(".hoard .trinket")) == 1
  expect pantry(tab) == ["worth 1 · 6 left", "worth 3 · 1 left"]
}

test "the gap appears when she picks a thing up, and a reload doesn't strand her" {
  tab = open_tab("/")
  tab.click("Wave her off")
  tab.click("Watch where she goes")
  expect body(tab) == "She’s making straight for the garden wall." and tab.count(css(".gap")) == 1

  // The chip is at (80, 511), and she hovers just beside it.
  expect (tab.attribute(css(".magpie"), "style") else "").contains("translate(114px, 533px)")

  wait(1200ms)
  expect body(tab) == "She has the violet glass chip in her beak." and tab.count(css(".gap")) == 2
  tab.reload()
  wait(1200ms)
  expect heading(tab) == "A violet glass chip"
  expect tab.texts(css(".date")) == ["Day 1, midday"]
}

test "a double click makes just one choice" {
  tab = open_tab("/")
  tab.click("Add peanut")
  tab.double_click("Offer 1")
  expect body(tab).ends_with("The blue tile is on your shelf.")
}

test "clicking at random never breaks the page" {
  set_time_limit(120s)
  open_tab("/").run_random_steps(80)
}
