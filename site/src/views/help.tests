import test_tabs { css, open_tab }

with test_tabs

test "the help explains when she gives up" {
  tab = open_tab("/")
  tab.click("How to play")
  expect tab.has_text(css("dialog"), "Wave her off then, and she gives up on it.")
}
