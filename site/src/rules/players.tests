// Automatic players. They show that a game can be won, and that how you pay makes a difference.
import json
import ./food { Food, cheese_value, saucer_limit }
import ./game { Game, Move }
import ./mosaic { Pattern }
import ./needs

// A miser pays one peanut for everything, and a spendthrift pays four. A teacher pays well only for
// the colors that the mosaic still needs.
pub type Player = miser | spendthrift | teacher

// Makes the moves that `choose` gives until `is_wanted` holds. It's none if the game is won first,
// or drags on.
pub fn try_to_reach(
  take state: Game,
  choose: fn(Game) -> Move,
  is_wanted: fn(Game) -> Bool,
) -> Game? {
  while not is_wanted(state) {
    if state.is_won() or state.day >= 60 { return none }
    state.play(choose(state))
  }

  state
}

pub fn play_until(take state: Game, choose: fn(Game) -> Move, is_wanted: fn(Game) -> Bool) -> Game {
  try_to_reach(state, choose, is_wanted) else panic("the game should have such a moment")
}

// Whether she's on the sill, back from this errand of this day.
pub fn is_visit(state: Game, day: Int, errand: Int) -> Bool {
  (state.day, state.errands_today) == (day, errand) and state.stage is :bargaining(_, _)
}

pub fn play_out(player: Player, pattern: Pattern, seed: Int) -> Game {
  var state = Game(pattern, seed)
  while not state.is_won() and state.day < 60 { state.play(next_move(player, state)) }
  state
}

// Plays as a miser who gives things back at once, until the given night has fallen. The trinket
// that's `kept` is left on the shelf.
pub fn play_until_night(edit state: Game, night: Int, kept: Size? = none) {
  while not state.is_won() and not (state.day == night and state.stage is :night(_)) {
    state.play(next_turn(:miser, state))
    for id in state.goods.at(:shelf).filter(other => kept != other) {
      for move in [Move.set_piece(id), :give_back(id)] { state.play(move) }
    }
  }
}

// A miser who waves off junk and spares, and sets or gives back everything else at once.
pub fn choosy_move(state: Game) -> Move {
  for id in state.goods.at(:shelf) {
    for move in [Move.set_piece(id), :give_back(id)] {
      if state.allows(move) { return move }
    }
  }

  is_unwanted = state.stage is :bargaining(id, _) and needs.verdict(state, id) is :spare | :junk
  if is_unwanted { :wave_off } else { next_turn(:miser, state) }
}

// A miser who sets each piece at once, and gives nothing back.
pub fn hoarding_move(state: Game) -> Move {
  piece = state.goods.at(:shelf).first_where(id => state.allows(:set_piece(id)))
  if piece is some(id) { :set_piece(id) } else { next_turn(:miser, state) }
}

pub fn spendthrift_move(state: Game) -> Move { next_move(:spendthrift, state) }

pub fn next_move(player: Player, state: Game) -> Move {
  for id in state.goods.at(:shelf) {
    if state.allows(:set_piece(id)) { return :set_piece(id) }

    // Until nightfall, a thing is safer on the shelf, where it can't be stolen again.
    is_time = state.stage is :night(_) or state.pieces_set() == state.pattern.slots().size
    if is_time and state.allows(:give_back(id)) { return :give_back(id) }
  }

  next_turn(player, state)
}

// The next move, leaving the shelf as it is.
pub fn next_turn(player: Player, state: Game) -> Move {
  match state.stage {
    :flying_out(_) => :pick_up
    :flying_back(_) => :land
    :bargaining(id, none) => offer(state, opening_bid(player, state, id))
    :bargaining(id, some(first)) => offer(state, last_bid(state, id, first))
    :traded(_) | :flown_off(_) => :carry_on
    :begging(_) => if state.allows(:feed) { :feed } else { :shoo }
    :night(_) => :sleep
  }
}

fn opening_bid(player: Player, state: Game, id: Size) -> Int {
  match player {
    :miser => 1
    :spendthrift => 4
    :teacher => if wants_more_of_its_color(state, id) { 3 } else { 1 }
  }
}

fn last_bid(state: Game, id: Size, first: Int) -> Int {
  is_junk = state.free_slot(id) is none and state.goods.trinkets[id].kind.owner is none
  if is_junk { first } else { state.asking_price(id) - 1 }
}

fn wants_more_of_its_color(state: Game, id: Size) -> Bool {
  var gaps = if state.free_slot(id) is none { 0 } else { -1 }
  for index, slot in state.pattern.slots() {
    if slot.color == state.goods.trinkets[id].color and state.goods.at(:mosaic(index)).is_empty() {
      gaps += 1
    }
  }

  gaps > 0
}

// Offers as nearly this much as the pantry allows, using up the cheese first.
pub fn offer(state: Game, bid: Int) -> Move {
  pantry = state.goods.pantry
  cheese = min(
    pantry.cheese,
    if pantry.peanuts == 0 { bid.ceil_div(cheese_value) } else { bid / cheese_value },
  )
  payment = Food { cheese, peanuts: (bid - cheese * cheese_value).clamp(0, pantry.peanuts) }
  if state.can_serve(payment) { :offer(payment) } else { :wave_off }
}

test "every sort of player finishes in the end" (player: Player, pattern: Pattern, seed: u16) {
  set_time_limit(120s)
  expect play_out(player, pattern, seed).is_won()
}

test "teaching her is quicker than paying one price for everything, and she steals less" {
  set_time_limit(120s)
  pattern = each(Pattern.poppy, Pattern.sailboat, Pattern.dragonfly)
  taught = List.filled_by(8, seed => play_out(:teacher, pattern, seed))
  for player in [Player.miser, :spendthrift] {
    untaught = List.filled_by(8, seed => play_out(player, pattern, seed))
    expect taught.sum(state => state.day) < untaught.sum(state => state.day)
    expect taught.sum(state => state.thefts) < untaught.sum(state => state.thefts)
  }
}

test "a game can still be won after any muddle" (pattern: Pattern, seed: u16, bids: List<u8>) {
  set_time_limit(120s)
  var state = Game(pattern, seed)
  for bid in bids {
    state.play(offer(state, bid % 10))
    for move in [Move.wave_off, :carry_on, :feed, :shoo, :sleep, :pick_up, :land] {
      state.play(move)
    }
  }

  last_day = state.day + 60
  while not state.is_won() and state.day < last_day { state.play(next_move(:teacher, state)) }
  expect state.is_won()
}

// A save that can't be read starts a new game, so a slip here would lose someone's mosaic.
test "a game that's saved after any move reads back the same" (
  player: Player,
  pattern: Pattern,
  seed: u16,
) {
  set_time_limit(120s)
  var state = Game(pattern, seed)
  while state.day < 4 and not state.is_won() {
    state.play(next_move(player, state))
    expect json.try_decode<Game>(json.encode(state)) == state
  }
}
