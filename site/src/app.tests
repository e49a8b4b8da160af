// The page from start to finish. README.md says where its other tests are.
import test_tabs { BrowserTab, css, open_tab, wait }
import ./helpers { await_visit, body, heading, pantry, saved_game, serve }
import ./rules/game { Move }
import ./rules/players
import ./rules/sample_games { first_game }

with test_tabs

test "the first trade goes as README.md shows it" {
  tab = open_tab("/")
  expect pantry(tab) == ["worth 1 · 6 left", "worth 3 · 1 left"]
  serve(tab, 3)
  expect tab.texts(css(".lesson li:first-child :is(small, .figures)")) == ["blue", "2.00 → 2.50"]
  expect tab.texts(css(".plan :is(small, strong)"))
    == ["If she accepts, she’ll go after", "a blue toy block"]
  expect tab.count(css(".route")) == 1

  tab.click("Offer 3")
  expect heading(tab) == "It’s a deal" and pantry(tab)[0] == "worth 1 · 3 left"
  tab.click("Set it in the mosaic")
  expect tab.texts(css(".progress")) == ["1 of 12 pieces"]
  await_visit(tab)
  expect heading(tab) == "A blue toy block"
  expect body(tab)
    .ends_with("You taught her to prize blue things when you paid 3 for the blue tile.")
}

fn make_move(tab: BrowserTab, move: Move) {
  match move {
    :pick_up | :land => wait(1150ms)
    :offer(payment) => {
      for button in ["Take back peanut", "Take back cheese"] {
        while not tab.is_disabled(button) { tab.click(button) }
      }

      serve(tab, payment.peanuts, cheese: payment.cheese)
      tab.click(css("#main-choice"))
    }
    :set_piece(id) | :give_back(id) => tab.click(css("#shelved-{id}"))
    :ask_favor(_) => panic("this player asks no favors")
    :wave_off => tab.click("Wave her off")
    :shoo => tab.click("Shoo")
    :carry_on if tab.is_visible("Later") => tab.click("Later")
    :carry_on | :feed | :sleep => tab.click(css("#main-choice"))
  }
}

test "through a whole game, each move is saved, and each trinket is drawn once or leaves a gap" {
  set_time_limit(120s)
  tab = open_tab("/")
  var state = first_game()
  while not state.is_won() {
    move = players.next_move(:teacher, state)
    make_move(tab, move)
    state.play(move)
    expect saved_game(tab) == state

    away = tab.count(css(":is(.wares, .magpie, .hoard, .shelf, .plaque) .trinket"))
    expect tab.count(css(".spot .trinket")) + away == 36 and tab.count(css(".gap")) == away
  }

  expect heading(tab) == "The poppy is finished"
    and tab.texts(css(".progress")) == ["12 of 12 pieces"]
  expect body(tab).starts_with("It took 7 days") and body(tab).contains("She stole 3 times")
  expect tab.texts(css(".awards small")) == ["Won", "Won", "Won"]

  for button in ["Start another mosaic", "Make the sailboat"] { tab.click(button) }
  expect heading(tab) == "A blue tile on your sill"
    and tab.texts(css(".plaque h2")) == ["The sailboat"]
}

test "clicking at random never breaks the page" {
  set_time_limit(120s)
  open_tab("/").run_random_steps(80)
}
