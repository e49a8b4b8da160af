import test_tabs { css, open_tab }
import ../helpers { await_visit, body, pay }

with test_tabs

test "junk just sits on the shelf" {
  tab = open_tab("/")
  tab.click("Wave her off")
  await_visit(tab)
  expect body(tab).starts_with("It’s no use for the mosaic.")
  pay(tab, 1)
  expect tab.count(css(".shelf .trinket")) == 1 and tab.count(css(".shelf button")) == 0
}
