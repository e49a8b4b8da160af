import test_tabs { open_tab }
import ./helpers { body }

with test_tabs

test "a double click makes just one choice" {
  tab = open_tab("/")
  tab.click("Add peanut")
  tab.double_click("Offer 1")
  expect body(tab).ends_with("The blue tile is on your shelf.")
}
