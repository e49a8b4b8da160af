import test_tabs { BrowserTab, css, open_tab }
import ./helpers { body, main_button, pantry }

with test_tabs

test "a whole trade can be made with the keys" {
  tab = open_tab("/")
  for key in ["shift+c", "n", "p", "p", "c", "c", "shift+p", "n", "n"] { tab.press(key) }
  expect body(tab).ends_with("The blue tile is in your mosaic.")
  expect pantry(tab) == ["worth 1 · 5 left", "worth 3 · 0 left"]
}

test "the keys do nothing while the help is open" {
  tab = open_tab("/")
  tab.click("How to play")
  tab.press("p")
  tab.click("Back to the sill")
  expect pantry(tab)[0] == "worth 1 · 6 left"
}

fn hold(tab: BrowserTab, key: Str) {
  tab.key_down(key)
  for _ in 0..5 { tab.key_repeat(key) }
  tab.key_up(key)
}

test "a key that's held down acts just once" {
  tab = open_tab("/")
  hold(tab, "p")
  expect tab.count(css(".saucer .peanut")) == 1
  hold(tab, "n")
  expect body(tab).ends_with("The blue tile is on your shelf.")
  expect main_button(tab) == "Set it in the mosaic"
}
