// What the buttons beside the window say and do at each stage.
import ./rules/begging
import ./rules/food { Food }
import ./rules/game { Game, Move, errands_per_day }
import ./rules/needs
import ./words

pub data Choice { label: Text, move: Move }

// There's nothing to choose while she's in the air.
pub fn main_choice(state: Game, saucer: Food) -> Choice? {
  match state.stage {
    :flying_out(_) | :flying_back(_) => none
    :bargaining(_, _) if state.goods.pantry.value() == 0 => Choice {
      label: "The pantry is bare",
      move: :offer(saucer),
    }
    :begging(_) if not state.allows(:feed) => Choice {
      label: "You haven’t enough food",
      move: :feed,
    }
    :bargaining(_, refused) => Choice {
      label: offer_label(saucer.value(), refused),
      move: :offer(saucer),
    }
    :traded(id) => use_for(state, id) else carry_on(state)
    :flown_off(_) => carry_on(state)
    :begging(count) => feed(begging.meal(count, state.goods.pantry))
    :night(_) => finishing_piece(state) else Choice { label: "Go to bed", move: :sleep }
  }
}

pub fn other_choice(state: Game) -> Choice? {
  match state.stage {
    :bargaining(_, _) => Choice { label: "Wave her off", move: :wave_off }
    :traded(id) if state.allows(:give_back(id)) => Choice { label: "Later", move: :carry_on }
    :begging(_) => Choice { label: "Shoo", move: :shoo }
    :night(_) => last_return(state)
    else => none
  }
}

// What can be done with something on the shelf. Junk has no use.
pub fn use_for(state: Game, id: Size) -> Choice? {
  if state.allows(:set_piece(id)) {
    return Choice { label: "Set it in the mosaic", move: :set_piece(id) }
  }

  if not state.allows(:give_back(id)) { return none }
  owner = try state.goods.trinkets[id].kind.owner
  Choice { label: "Give it back to {owner.title}", move: :give_back(id) }
}

// Going to bed with the rest of the mosaic on your shelf would cost you a day.
fn finishing_piece(state: Game) -> Choice? {
  if not needs.shelf_would_finish(state) { return none }
  id = try state.goods.at(:shelf).first_where(kept => state.allows(:set_piece(kept)))
  use_for(state, id)
}

// Bedtime is the last chance to give something back before it costs a heart.
fn last_return(state: Game) -> Choice? {
  id = try state.goods.at(:shelf).first_where(kept => state.allows(:give_back(kept)))
  use_for(state, id)
}

fn offer_label(value: Int, refused: Int?) -> Text {
  if value == 0 { return "Put out some food" }
  first = refused else return "Offer {value}"
  if value < first { return "Drop to {value}" }
  if value > first { "Raise to {value}" } else { "Stand firm at {value}" }
}

fn carry_on(state: Game) -> Choice {
  has_errand = state.errands_today < errands_per_day and state.next_errand() is not none
  Choice {
    label: if has_errand { "Watch where she goes" } else { "Call it a day" },
    move: :carry_on,
  }
}

fn feed(meal: Food) -> Choice {
  dish = if meal.cheese > 0 { "some cheese" } else { words.peanuts(meal.peanuts) }
  Choice { label: "Give {dish}", move: :feed }
}
