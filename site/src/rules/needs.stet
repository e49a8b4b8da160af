// Whether you still need a thing. The answers differ only in what they count as yours already:
//
// - `is_junk` and `gaps` count just what's set. A chime is for good, so nothing is junk while an
//   empty slot takes it.
// - `shortfall` and `shelf_would_finish` count your shelf too.
// - `verdict` also counts what she's holding, since the forecast supposes that you'll buy it.
import ./game { Game }
import ./mosaic { Sort, sort_of }

// An empty slot takes both a piece and a spare, but you already have enough to do without a spare.
pub type Verdict = piece | spare | junk | owned

// Whether it's nobody's, and no empty slot takes it.
pub fn is_junk(state: Game, id: Size) -> Bool {
  require id < state.goods.trinkets.size

  state.goods.trinkets[id].kind.owner is none and state.free_slot(id) is none
}

// How many slots of this sort are empty.
pub fn gaps(state: Game, sort: Sort) -> Int {
  var count = 0
  for index, slot in state.pattern.slots() {
    if slot.sort() == sort and not state.goods.places.has(:mosaic(index)) { count += 1 }
  }

  count
}

// How many would still be empty once you had set what's on your shelf. It's below zero if you have
// more than enough.
pub fn shortfall(state: Game, sort: Sort) -> Int {
  var shelved = 0
  for id, trinket in state.goods.trinkets {
    if state.goods.places[id] == :shelf and sort_of(trinket) == sort { shelved += 1 }
  }

  gaps(state, sort) - shelved
}

pub fn shelf_would_finish(state: Game) -> Bool {
  state.pattern.sorts().all(sort => shortfall(state, sort) <= 0)
}

// What a thing that isn't yours yet would be to you.
pub fn verdict(state: Game, id: Size) -> Verdict {
  trinkets = state.goods.trinkets
  sort = sort_of(trinkets[id]) else return :owned
  is_one_coming =
    state.stage.held() is some(held) and held != id and sort_of(trinkets[held]) == sort
  if shortfall(state, sort) > Int(is_one_coming) { return :piece }
  if is_junk(state, id) { :junk } else { :spare }
}
