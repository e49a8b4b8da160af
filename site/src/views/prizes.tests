import test_tabs { css, open_tab, wait }
import ../helpers { body, open_game }
import ../rules/players
import ../rules/sample_games { hoarding_game_on_night }

with test_tabs

test "a slow and thieving game wins only the neighbors' rosette" {
  tab = open_game(players.play_out(:miser, :dragonfly, 1))
  expect tab.texts(css(".awards small")) == ["Missed", "Missed", "Won"]
  expect tab.texts(css(".standings li")) == ["Fair missed", "9 thefts", "No hearts lost"]
  expect tab.texts(css(".standings .lost")) == ["Fair missed", "9 thefts"]
  expect tab.texts(css(".awards .lost b")) == ["Ready for the fair", "Mostly honest"]
}

test "giving everything back on night 13 wins the game, but no rosette" {
  tab = open_game(hoarding_game_on_night(13))
  for owner in ["Mrs. Okafor", "Luis", "Mr. Bell"] {
    for _ in 0..3 {
      expect tab.texts(css("#main-choice + button")) == ["Give it back to {owner}"]
      tab.click(css("#main-choice + button"))
    }
  }

  expect body(tab).starts_with("It took 13 days and 36 trades. She stole 9 times")
  expect tab.texts(css(".awards small")) == ["Missed", "Missed", "Missed"]
}

test "tabbing to a rosette shows its terms" {
  tab = open_tab("/")
  tab.press("tab")
  wait(1s)
  expect tab.is_visible("Ready for the fair: Finish by day 8")
}
