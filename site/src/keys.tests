import test_tabs { open_tab }
import ./helpers { body, pantry }

with test_tabs

test "a whole trade can be made with the keys" {
  tab = open_tab("/")
  for key in ["shift+c", "n", "p", "p", "c", "c", "shift+p", "n", "n"] { tab.press(key) }
  expect body(tab).ends_with("The blue tile is in your mosaic.")
  expect pantry(tab) == ["worth 1 · 5 left", "worth 3 · 0 left"]
}

test "the keys do nothing while the help is open" {
  tab = open_tab("/")
  tab.click("How to play")
  tab.press("p")
  tab.click("Back to the sill")
  expect pantry(tab)[0] == "worth 1 · 6 left"
}
