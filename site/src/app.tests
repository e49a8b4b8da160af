import test_tabs { css, open_tab }

with test_tabs

test "the lane starts with one gap, where the blue tile was" {
  tab = open_tab("/")
  expect tab.count(css(".spot .trinket")) == 35
  expect tab.attribute(css(".spot:has(.gap)"), "data-tip")
    == "The blue tile was here. The magpie has it."
}
