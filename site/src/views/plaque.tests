import test_tabs { css, open_tab }
import ../helpers { open_game, pay }
import ../rules/sample_games { hoarding_game_at }

with test_tabs

test "setting the tile moves it from the shelf to the mosaic, and off the list of needs" {
  button = each("Set it in the mosaic", "Blue tile: Set it in the mosaic")
  tab = open_tab("/")
  others: List<Text> = ["1 green, long", "2 green, pointed", "1 gold, round", "5 red, pointed"]
  expect tab.texts(css(".needs li")) == ["3 blue, square"] + others
  pay(tab, 2)
  expect tab.count(css(".shelf .trinket")) == 1 and tab.count(css(".tessera:not(.bare)")) == 0

  tab.click(button)
  expect tab.count(css(".shelf .trinket")) == 0 and tab.count(css(".piece .tint-blue")) == 1
  expect tab.texts(css(".progress")) == ["1 of 12 pieces"]
  expect tab.texts(css(".needs li")) == ["2 blue, square"] + others
  expect tab.count(css(".tessera:not(.bare)")) > 0
}

test "a full mosaic asks for the neighbors' things back" {
  reminder = "Now get the neighbors their things back."
  tab = open_game(hoarding_game_at(11, 3))
  pay(tab, 1)
  expect not tab.is_visible(reminder)
  tab.click("Set it in the mosaic")
  expect tab.texts(css(".progress")) == ["12 of 12 pieces"] and tab.is_visible(reminder)
}
