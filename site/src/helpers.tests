// Steps and questions that the page tests share.
import json
import random
import test_tabs { BrowserTab, css, open_blank_tab, open_tab, wait }
import ./rules/game { Game }
import ./rules/lane { Neighbor }

pub fn heading(tab: BrowserTab) -> Text { tab.texts(css(".story h2")).join("") }
pub fn body(tab: BrowserTab) -> Text { tab.texts(css(".story p")).join("") }
pub fn main_button(tab: BrowserTab) -> Text { tab.texts(css("#main-choice")).join("") }
pub fn pantry(tab: BrowserTab) -> List<Text> { tab.texts(css(".jar small")) }

pub fn in_chimes(tab: BrowserTab) -> List<Int> {
  Neighbor.all.map(neighbor => tab.count(css(".chime-{neighbor.name} .trinket")))
}

pub fn open_last_leaf_by_keys(tab: BrowserTab) { tab.press_in("Her shortlist", "end") }

// The rows of whichever table the notebook shows. Each of them has four columns.
pub fn notebook_rows(tab: BrowserTab) -> List<Text> {
  tab.texts(css("tbody tr:has(.name) > *")).chunks(4).map(cells => cells.join(" | "))
}

pub fn saved_game(tab: BrowserTab) -> Game? {
  json.try_decode<Game>(try tab.stored(:unsent, "magpie"))
}

// The page takes this for another tab's save, and is told of it unless `is_heard` is false.
pub fn store_game(tab: BrowserTab, state: Game, is_heard: Bool = true) {
  tab.store(:unsent, "magpie", json.encode(state), is_heard: is_heard)
}

pub fn reload_with(tab: BrowserTab, save: Str) {
  tab.store(:unsent, "magpie", save)
  tab.reload()
}

pub fn open_save(save: Str) -> BrowserTab {
  tab = open_tab("/")
  reload_with(tab, save)
  tab
}

pub fn open_game(state: Game) -> BrowserTab { open_save(json.encode(state)) }

// The words are larger on a touch screen.
pub fn open_phone(width: Int, height: Int) -> BrowserTab {
  tab = open_blank_tab()
  tab.add_touch_screen()
  tab.resize(width, height)
  tab.visit("/")
  tab
}

// The game with a touch screen for half of the seeds, and with a mouse for the rest.
pub fn open_on_drawn_device(state: Game, seed: Int) -> BrowserTab {
  tab = if seed % 4 < 2 { open_phone(320, 700) } else { open_tab("/") }
  store_game(tab, state)
  tab
}

// The narrowest screen, some other phone's, and any wider one.
pub fn drawn_widths(seed: Int) -> List<Int> {
  var rng = random.new(seed)
  [320, 321 + rng.below(130), 451 + rng.below(950)]
}

pub fn serve(tab: BrowserTab, peanuts: Int, cheese: Int = 0) {
  for _ in 0..peanuts { tab.click("Add peanut") }
  for _ in 0..cheese { tab.click("Add cheese") }
}

pub fn pay(tab: BrowserTab, peanuts: Int, cheese: Int = 0) {
  serve(tab, peanuts, cheese: cheese)
  tab.click("Offer {peanuts + 3 * cheese}")
}

pub fn await_visit(tab: BrowserTab, button: Str = "Watch where she goes") {
  tab.click(button)
  wait(2500ms)
}

// Paying well for two blue squares sends her after a third, which is Mr. Bell's stamp. That leaves
// one piece of cheese in the pantry.
pub fn open_at_theft() -> BrowserTab {
  tab = open_tab("/")
  for _ in 0..2 {
    pay(tab, 3)
    tab.click("Set it in the mosaic")
    await_visit(tab)
  }

  tab
}

// After three trades at 3 each, all that's left in the pantry is Mr. Bell's cheese.
pub fn open_at_dusk() -> BrowserTab {
  tab = open_at_theft()
  pay(tab, 0, cheese: 1)
  for button in ["Give it back to Mr. Bell", "Call it a day"] { tab.click(button) }
  tab
}

// She expects 2.77 for the second tile, and with a nerve of 3 she asks three fifths of that.
pub fn open_at_standoff() -> BrowserTab {
  tab = open_at_dusk()
  tab.click("Shoo")
  await_visit(tab, button: "Go to bed")
  pay(tab, 1)
  tab
}
