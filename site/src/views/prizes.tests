import test_tabs { BrowserTab, css, open_tab, wait }
import ../helpers { body, heading, open_at_theft, open_game, pantry, saved_game, serve }
import ../rules/game { Move }
import ../rules/players
import ../rules/sample_games { first_game }

with test_tabs

fn make_move(tab: BrowserTab, move: Move) {
  match move {
    :pick_up | :land => wait(1150ms)
    :offer(payment) => {
      for button in ["Take back peanut", "Take back cheese"] {
        while not tab.is_disabled(button) { tab.click(button) }
      }

      serve(tab, payment.peanuts, cheese: payment.cheese)
      tab.click(css("#main-choice"))
    }
    :set_piece(id) | :give_back(id) => tab.click(css("#shelved-{id}"))
    :ask_favor(_) => panic("this player asks no favors")
    :wave_off => tab.click("Wave her off")
    :shoo => tab.click("Shoo")
    :carry_on if tab.is_visible("Later") => tab.click("Later")
    :carry_on | :feed | :sleep => tab.click(css("#main-choice"))
  }
}

test "through a whole game, each move is saved, and each trinket is drawn once or leaves a gap" {
  set_time_limit(120s)
  tab = open_tab("/")
  var state = first_game()
  while not state.is_won() {
    move = players.next_move(:teacher, state)
    make_move(tab, move)
    state.play(move)
    expect saved_game(tab) == state

    away = tab.count(css(":is(.wares, .magpie, .hoard, .shelf, .plaque) .trinket"))
    expect tab.count(css(".spot .trinket")) + away == 36 and tab.count(css(".gap")) == away
  }

  expect heading(tab) == "The poppy is finished"
    and tab.texts(css(".progress")) == ["12 of 12 pieces"]
  expect body(tab).starts_with("It took 7 days") and body(tab).contains("She stole 3 times")
  expect tab.texts(css(".awards small")) == ["Won", "Won", "Won"]

  for button in ["Start another mosaic", "Make the sailboat"] { tab.click(button) }
  expect heading(tab) == "A blue tile on your sill"
    and tab.texts(css(".plaque h2")) == ["The sailboat"]
}

test "a slow and thieving game wins only the neighbors' rosette" {
  tab = open_game(players.play_out(:miser, :dragonfly, 1))
  expect tab.texts(css(".awards small")) == ["Missed", "Missed", "Won"]
  expect tab.texts(css(".standings li")) == ["Fair missed", "9 thefts", "No hearts lost"]
  expect tab.texts(css(".standings .lost")) == ["Fair missed", "9 thefts"]
  expect tab.texts(css(".awards .lost b")) == ["Ready for the fair", "Mostly honest"]
}

test "tabbing to a rosette shows its terms" {
  tab = open_tab("/")
  tab.press("tab")
  wait(1s)
  expect tab.is_visible("Ready for the fair: Finish by day 8")
}

test "backing out of a new game keeps the old one" {
  tab = open_at_theft()
  for button in ["New mosaic", "Keep this game"] { tab.click(button) }
  expect tab.texts(css(".standings li")) == ["Fair on day 8", "1 theft", "No hearts lost"]
}

test "a new game that starts in mid-flight or mid-offer starts clean" {
  tab = open_tab("/")
  steps: List<Text> = each(["Wave her off", "Watch where she goes"], ["Add peanut", "Add cheese"])
  for button in steps + ["New mosaic", "Make the poppy"] { tab.click(button) }
  wait(5s)
  expect heading(tab) == "A blue tile on your sill" and tab.count(css(".gap")) == 1
  expect pantry(tab) == ["worth 1 · 6 left", "worth 3 · 1 left"]
}

test "a new game keeps nothing of the old one, and outlasts a reload" {
  tab = open_at_theft()
  for button in ["New mosaic", "Make the dragonfly"] { tab.click(button) }
  tab.reload()
  fresh = saved_game(tab) else panic("the game should have been saved")
  expect fresh.pattern == :dragonfly and fresh.stage == :bargaining(0, none)
  expect fresh.goods.trades.is_empty() and fresh.goods.at(:home).size == 35 and fresh.thefts == 0
}
