import test_tabs { css, open_tab, wait }
import ../helpers { open_game }
import ../rules/players

with test_tabs

test "a slow and thieving game wins only the neighbors' rosette" {
  tab = open_game(players.play_out(:miser, :dragonfly, 1))
  expect tab.texts(css(".awards small")) == ["Missed", "Missed", "Won"]
  expect tab.texts(css(".standings li")) == ["Fair missed", "9 thefts", "No hearts lost"]
  expect tab.texts(css(".standings .lost")) == ["Fair missed", "9 thefts"]
  expect tab.texts(css(".awards .lost b")) == ["Ready for the fair", "Mostly honest"]
}

test "tabbing to a rosette shows its terms" {
  tab = open_tab("/")
  tab.press("tab")
  wait(1s)
  expect tab.is_visible("Ready for the fair: Finish by day 8")
}
