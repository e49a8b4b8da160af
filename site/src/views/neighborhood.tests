import test_tabs { BrowserTab, css, open_tab }
import ../helpers { await_visit, body, heading, open_at_theft, open_game, pantry, pay }
import ../rules/sample_games { hoarding_game_on_night }

with test_tabs

fn hearts(tab: BrowserTab) -> List<Int> {
  ["okafor", "luis", "bell"].map(name => tab.count(css(".neighbor-{name} .full")))
}

test "a stolen stamp is missed until you give it back, which fills its gap and earns cheese" {
  tab = open_at_theft()
  expect heading(tab) == "Mr. Bell’s blue stamp" and tab.count(css(".gap")) == 3
  expect tab.texts(css(".neighbor-bell .missing")) == ["Blue stamp, with the magpie"]
  pay(tab, 0, cheese: 1)
  expect tab.texts(css(".missing")) == ["Blue stamp, on your shelf"]

  tab.click("Give it back to Mr. Bell")
  expect tab.count(css(".missing")) == 0 and tab.count(css(".gap")) == 2
  expect tab.is_visible("Mr. Bell is so relieved that you get a piece of cheese.")
  expect pantry(tab) == ["worth 1 · 0 left", "worth 3 · 1 left"]
}

test "each neighbor's price shows by day, and a theft raises it for good" {
  tab = open_at_theft()
  prices = [3, 3, 4].map(count => "A favor costs {count} pieces of junk.")
  expect tab.texts(css(".price")) == prices

  pay(tab, 0, cheese: 1)
  tab.click("Give it back to Mr. Bell")
  expect tab.texts(css(".price")) == prices
}

test "keeping the stamp overnight costs one of Mr. Bell's hearts, and his peanut" {
  tab = open_at_theft()
  pay(tab, 0, cheese: 1)
  for button in ["Later", "Shoo"] { tab.click(button) }
  expect body(tab).starts_with("Mr. Bell will lie awake") and body(tab).contains(" 5 peanuts ")
  expect hearts(tab) == [3, 3, 3]

  tab.click("Go to bed")
  expect hearts(tab) == [3, 3, 2] and pantry(tab)[0] == "worth 1 · 5 left"
}

test "if you give nothing back, all three lie awake by night 6, and bring no peanuts" {
  tab = open_game(hoarding_game_on_night(6))
  expect body(tab).starts_with("Mrs. Okafor, Luis and Mr. Bell will lie awake")
  expect body(tab).ends_with("You’ll have 3 peanuts more in the morning.")
  expect hearts(tab) == [0, 3, 2]
  expect tab.texts(css(".standings li")) == ["Fair on day 8", "7 thefts", "Feelings hurt"]
  expect tab.texts(css(".neighbor-okafor q")) == ["I had to climb in the window. At my age!"]
}

test "the stamp can still be given back from the shelf at night" {
  give_back = each("Blue stamp: Give it back to Mr. Bell", "Give it back to Mr. Bell")
  tab = open_at_theft()
  pay(tab, 0, cheese: 1)
  for button in ["Later", "Shoo", give_back] { tab.click(button) }
  expect body(tab).starts_with("Nobody is missing a thing.")

  tab.click("Go to bed")
  expect hearts(tab) == [3, 3, 3] and pantry(tab)[0] == "worth 1 · 6 left"
}

test "overpay for a spoon, and she steals it again as the page warns, but earns you no more cheese" {
  // Once she has cleared the wall's six things, the key is the nearest.
  tab = open_tab("/")
  for visit in 1..=6 {
    tab.click("Wave her off")
    if visit % 3 == 0 { tab.click("Call it a day") }
    await_visit(tab, button: if visit % 3 == 0 { "Go to bed" } else { "Watch where she goes" })
  }

  expect heading(tab) == "Mrs. Okafor’s gold door key"
  pay(tab, 6, cheese: 1)
  await_visit(tab, button: "Later")

  // The spoon is gold and long, like the key.
  pay(tab, 9)
  expect body(tab).ends_with("If you give it back now, she’ll steal it again.")
  tab.click("Give it back to Luis")
  await_visit(tab)
  expect heading(tab) == "Luis’s gold sugar spoon"

  pay(tab, 0, cheese: 1)
  tab.click("Give it back to Luis")
  expect tab.is_visible("“Again?” says Luis. There’s no cheese this time.")
  expect pantry(tab) == ["worth 1 · 3 left", "worth 3 · 0 left"]
}
