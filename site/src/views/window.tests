import test_tabs { css, open_tab, wait }
import ../art/trinket_art { drawing_of, gap_of }
import ../helpers { body, heading, notebook_rows, open_game, open_last_leaf_by_keys }
import ../rules/game { Game, Move }
import ../rules/mosaic { Pattern }
import ../rules/players

with test_tabs

test "the lane starts with one gap, where the blue tile was" {
  tab = open_tab("/")
  expect tab.count(css(".spot .trinket")) == 35
  expect tab.attribute(css(".spot:has(.gap)"), "data-tip")
    == "The blue tile was here. The magpie has it."
}

test "the gap appears when she picks a thing up, and a reload doesn't strand her" {
  tab = open_tab("/")
  tab.click("Wave her off")
  tab.click("Watch where she goes")
  expect body(tab) == "She’s making straight for the garden wall." and tab.count(css(".gap")) == 1

  // The chip is at (80, 511), and she hovers just beside it.
  expect (tab.attribute(css(".magpie"), "style") else "").contains("translate(114px, 533px)")

  wait(1200ms)
  expect body(tab) == "She has the violet glass chip in her beak." and tab.count(css(".gap")) == 2
  tab.reload()
  wait(1200ms)
  expect heading(tab) == "A violet glass chip"
  expect tab.texts(css(".date")) == ["Day 1, midday"]
}

// She's flying back with one trinket, and there are others in every other sort of place.
fn busy_game(pattern: Pattern) -> Game {
  var state = Game(pattern, 1)
  players.play_until_night(edit state, 4)
  state = game.with_all_junk(state)
  for piece in 0..state.goods.trinkets.size { state.play(:ask_favor(piece)) }
  state.play(:sleep)
  for _ in 0..2 {
    for move in [Move.pick_up, :land, :wave_off, :carry_on] { state.play(move) }
  }

  state.play(:pick_up)
  state
}

fn spot_of(state: Game, id: Size) -> Text {
  ".spot[transform^='{layout.spot(id, state.goods.trinkets[id].site).translation()}']"
}

// A selector for this trinket's own drawing, in the place where the game has it.
fn drawing_in_place(state: Game, id: Size) -> Text {
  holder: Text = match state.goods.places[id] {
    :home => spot_of(state, id)
    :magpie => if state.stage is :flying_back(_) { ".magpie" } else { ".wares" }
    :shelf => ".shelf"
    :nest(_) => ".hoard"
    :chime(neighbor) => ".chime-{neighbor.name}"
    :mosaic(index) => {
      slot = state.pattern.slots()[index]
      ".plaque [transform^='translate({slot.x} {slot.y})']"
    }
  }

  "{holder} {drawing_of(state.goods.trinkets[id])}"
}

test "each trinket is drawn as itself where it is, and its own spot has its gap if it's away" {
  set_time_limit(120s)
  var state = busy_game(each(Pattern.poppy, Pattern.sailboat, Pattern.dragonfly))
  if each(false, true) { state.play(:land) }
  expect state.pieces_set() > 1 and state.goods.at(:shelf).size > 1
  expect state.goods.find(place => place is :chime(_)).size >= 3
  expect state.goods.at(:nest(5)).size == 2 and state.goods.at(:magpie).size == 1

  tab = open_game(state)

  // The shelf, the nest or a chime may hold two that look alike.
  drawings = List.filled_by(state.goods.trinkets.size, id => drawing_in_place(state, id))
  for id, trinket in state.goods.trinkets {
    expect tab.count(css(drawings[id])) == drawings.count(other => other == drawings[id])
    gaps = tab.count(css("{spot_of(state, id)} {gap_of(trinket)}"))
    expect gaps == Int(state.goods.places[id] != :home)
  }
}

test "whatever a tooltip says can be found with the keys" {
  set_time_limit(120s)
  state = busy_game(each(Pattern.poppy, Pattern.sailboat, Pattern.dragonfly))
  tab = open_game(state)

  // A tooltip that can't be given the focus has to be about a trinket, and the notebook lists
  // those.
  expect tab.texts(css("[data-tip]:not(button, [tabindex='0'], :has(.trinket, .gap))")) == []

  open_last_leaf_by_keys(tab)
  rows = notebook_rows(tab).map(row => row.lower_ascii())
  expect rows.size == state.goods.trinkets.size
  for id, trinket in state.goods.trinkets {
    place = match state.goods.places[id] {
      :home => "still there"
      :magpie => "with the magpie"
      :shelf => "on your shelf"
      :nest(_) => "in her nest"
      :mosaic(_) => "in your mosaic"
      :chime(neighbor) => "in {neighbor.title}’s wind chime"
    }

    look = "{trinket.kind.shape.name}, {trinket.kind.shine.name}"
    expect rows[id] == "{words.a(trinket)} | {look} | {trinket.site.title} | {place}".lower_ascii()
  }
}
