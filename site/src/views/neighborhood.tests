import test_tabs { BrowserTab, css }
import ../helpers { body, heading, open_at_theft, pantry, pay }

with test_tabs

fn hearts(tab: BrowserTab) -> List<Int> {
  ["okafor", "luis", "bell"].map(name => tab.count(css(".neighbor-{name} .full")))
}

test "a stolen stamp is missed until you give it back, which fills its gap and earns cheese" {
  tab = open_at_theft()
  expect heading(tab) == "Mr. Bell’s blue stamp" and tab.count(css(".gap")) == 3
  expect tab.texts(css(".neighbor-bell .missing")) == ["Blue stamp, with the magpie"]
  pay(tab, 0, cheese: 1)
  expect tab.texts(css(".missing")) == ["Blue stamp, on your shelf"]

  tab.click("Give it back to Mr. Bell")
  expect tab.count(css(".missing")) == 0 and tab.count(css(".gap")) == 2
  expect tab.is_visible("Mr. Bell is so relieved that you get a piece of cheese.")
  expect pantry(tab) == ["worth 1 · 0 left", "worth 3 · 1 left"]
}

test "keeping the stamp overnight costs one of Mr. Bell's hearts, and his peanut" {
  tab = open_at_theft()
  pay(tab, 0, cheese: 1)
  for button in ["Later", "Shoo"] { tab.click(button) }
  expect body(tab).starts_with("Mr. Bell will lie awake") and body(tab).contains(" 5 peanuts ")
  expect hearts(tab) == [3, 3, 3]

  tab.click("Go to bed")
  expect hearts(tab) == [3, 3, 2] and pantry(tab)[0] == "worth 1 · 5 left"
}

test "the stamp can still be given back from the shelf at night" {
  give_back = each("Blue stamp: Give it back to Mr. Bell", "Give it back to Mr. Bell")
  tab = open_at_theft()
  pay(tab, 0, cheese: 1)
  for button in ["Later", "Shoo", give_back] { tab.click(button) }
  expect body(tab).starts_with("Nobody is missing a thing.")

  tab.click("Go to bed")
  expect hearts(tab) == [3, 3, 3] and pantry(tab)[0] == "worth 1 · 6 left"
}
