import test_tabs { css, open_tab }
import ../helpers { await_visit, body, notebook_rows, open_at_theft, open_last_leaf_by_keys, pay }

with test_tabs

test "the bars show what two trades have taught her" {
  // She has had 3 for a blue, square, glossy tile, and 3 for a blue, square, dull block.
  tab = open_at_theft()
  for (feature, worth) in [
    ("blue", "2.75"), ("square", "2.75"), ("glossy", "2.50"), ("red", "2.00"),
  ] {
    expect tab.texts(css(".taste-{feature} b")) == [worth]
    expect tab.attribute(css(".taste-{feature} .bar rect"), "width") == worth.replace(".", "")
  }

  expect tab.texts(css(".habits h3")) == ["Nerve: 2 of 6", "Beggars at dusk: 0"]
}

test "her shortlist weighs each reward against its flight" {
  // Paying 4 for the tile raises blue, square and glossy to 3.
  tab = open_tab("/")
  pay(tab, 4)
  expect notebook_rows(tab)[..4] == [
    "A blue toy block | 2.75 | 0.10 | 2.65",
    "A blue tile | 3.00 | 0.40 | 2.60",
    "Mr. Bell’s blue stamp | 2.75 | 0.30 | 2.45",
    "A blue toy block | 2.75 | 0.50 | 2.25",
  ]
}

test "on the day's last flight, her shortlist starts with what she's flying for" {
  // The second blue tile would be a better errand, but it's in her nest until tomorrow.
  tab = open_tab("/")
  pay(tab, 6, cheese: 1)
  tab.click("Set it in the mosaic")
  await_visit(tab)
  for button in ["Wave her off", "Watch where she goes"] { tab.click(button) }
  expect body(tab) == "She’s making straight for the garden wall."
  expect notebook_rows(tab)[0] == "A blue toy block | 4.62 | 0.10 | 4.52"
}

test "past trades are listed with the latest first" {
  tab = open_at_theft()
  tab.click("Past trades")
  expect notebook_rows(tab)
    == ["2 | A blue toy block | First offer | 3", "1 | A blue tile | First offer | 3"]
}

test "there are no past trades at first" {
  tab = open_tab("/")
  tab.click("Past trades")
  expect tab.is_visible("You haven’t traded with her yet.")
}

test "with the keys alone, you can find out whose the ring on the porch is" {
  tab = open_tab("/")
  open_last_leaf_by_keys(tab)
  expect notebook_rows(tab)
    .has("Mrs. Okafor’s silver ring | Round, sparkly | Mrs. Okafor’s porch | Still there")
}
