// The games, trinkets and moves that tests share. game.fakes has two shortcuts to go with them.
import random
import ./food { Food }
import ./game { Game, Move }
import ./mosaic { Pattern }
import ./players {
  Player, choosy_move, hoarding_move, is_visit, next_move, next_turn, offer, play_until,
  play_until_night,
}

// The game that everyone starts with.
pub fn first_game() -> Game { Game(:poppy, 5) }

// These are positions in its list of trinkets.
pub const blue_tile = 0
pub const door_key = 6
pub const green_earring = 7
pub const violet_marble = 9
pub const green_crystal = 10
pub const sugar_spoon = 13
pub const red_chip_at_cafe = 17
pub const pocket_watch = 19
pub const red_chip_at_shed = 21
pub const white_crayon = 22
pub const gold_cap = 24
pub const gold_marble = 25
pub const red_crystals_at_kiln = [30, 35]

// An early version of the page wrote this, in another part of the browser's storage.
pub const earlier_save: Str = embed "../samples/day_5.json"

// The last version without favors wrote this.
pub const save_from_before_favors: Str = embed "../samples/night_4.json"

// The last version in which she never gave up wrote this. The crayon is back for the third time.
pub const save_from_before_giving_up: Str = embed "../samples/day_7.json"

pub const one_peanut = Move.offer(Food { peanuts: 1 })

// A move that isn't allowed does nothing, so this sleeps only if night has fallen.
pub const next_visit: List<Move> = [:carry_on, :sleep, :pick_up, :land]

pub fn after(take state: Game, moves: [Move]) -> Game {
  for move in moves { state.play(move) }
  state
}

// The first game, played by a miser who sets or gives back each thing at once.
pub fn first_game_on_night(night: Int) -> Game {
  var state = first_game()
  play_until_night(edit state, night)
  state
}

// Luis's spoon is still on your shelf.
pub fn night_6_with_spoon_kept() -> Game {
  var state = first_game_on_night(5)
  play_until_night(edit state, 6, kept: sugar_spoon)
  state
}

// The first game, played by `choosy_move` until she lands from this errand.
pub fn choosy_game_at(day: Int, errand: Int) -> Game {
  play_until(first_game(), choosy_move, state => is_visit(state, day, errand))
}

// The first game, played by `hoarding_move` until she lands from this errand.
pub fn hoarding_game_at(day: Int, errand: Int) -> Game {
  play_until(first_game(), hoarding_move, state => is_visit(state, day, errand))
}

// The same game, on this night.
pub fn hoarding_game_on_night(night: Int) -> Game {
  play_until(first_game(), hoarding_move, state => state.day == night and state.stage is :night(_))
}

// Waves off this trinket, and buys all the others, until she lands with it from her nest.
pub fn brought_back(take start: Game, id: Size) -> Game {
  on_sill = game.Stage.bargaining(id, none)
  play_until(
    start,
    state => if state.stage == on_sill { :wave_off } else { next_turn(:miser, state) },
    state => state.stage == on_sill and state.unsold.has(id),
  )
}

// Luis has fetched the gold marble, which is still on your shelf. She has the gold bottle cap,
// which would go in the same slot.
pub fn spare_brought_back() -> Game {
  brought_back(after(first_game_on_night(4), [:ask_favor(gold_marble)]), gold_cap)
}

// Three trades at 3 each have emptied the pantry, and brought a youngster.
pub fn after_a_generous_day() -> Game {
  three_peanuts = Move.offer(Food { peanuts: 3 })
  last_trade = [Move.offer(Food { cheese: 1 }), :carry_on]
  after(Game(:poppy, 1), [three_peanuts] + next_visit + [three_peanuts] + next_visit + last_trade)
}

// A game in which she's waiting for an offer. For an odd seed it's your last one.
pub fn drawn_offer(seed: Int) -> Game {
  var rng = random.new(seed)
  loop {
    var state = Game(Pattern.all[rng.below(3)], rng.below(1000))
    player = Player.all[rng.below(3)]
    for _ in 0..rng.below(200) { state.play(next_move(player, state)) }
    if seed % 2 == 1 { state.play(offer(state, 1)) }
    if state.stage is :bargaining(_, refused) and (refused is none) == (seed % 2 == 0) {
      return state
    }
  }
}
