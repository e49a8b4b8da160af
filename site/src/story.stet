// Tells what's happening on the sill.
import ./rules/begging { brood_size }
import ./rules/favors { Refusal }
import ./rules/forecast
import ./rules/game { Game }
import ./rules/haggling { max_nerve, nerve }
import ./rules/lane { Neighbor }
import ./rules/looks { Feature, Look }
import ./rules/mosaic { sort_of }
import ./rules/needs { Verdict }
import ./rules/neighbors
import ./rules/tastes { Tastes, expected_reward, first_guess, taught_worth }
import ./rules/trades { Trade }
import ./words { capitalized, peanuts, the }

pub data Passage { heading: Text, body: Text }

pub fn tell(state: Game) -> Passage {
  if state.is_won() { return ending(state) }
  match state.stage {
    :flying_out(id) => setting_off(state, id)
    :flying_back(id) => Passage {
      heading: "Here she comes",
      body: "She has {the(state.goods.trinkets[id])} in her beak.",
    }
    :bargaining(id, none) => arrival(state, id)
    :bargaining(id, some(_)) => holding_out(state, id)
    :traded(id) => deal(state, id)
    :flown_off(id) => no_deal(state, id)
    :begging(count) => begging(count, state.allows(:feed))
    :night(is_brood_hungry) => night(state, is_brood_hungry)
  }
}

fn setting_off(state: Game, id: Size) -> Passage {
  site = state.goods.trinkets[id].site
  goal = if state.goods.places[id] == :home { site.title } else { "her nest" }
  Passage { heading: "Off she goes", body: "She’s making straight for {goal}." }
}

fn arrival(state: Game, id: Size) -> Passage {
  if state.day == 1 and state.errands_today == 1 {
    return Passage {
      heading: "A blue tile on your sill",
      body: "A magpie has just set it down. She looks at you, then at the saucer. "
        + "The tile would make a fine start to a mosaic, but your pantry has to last all day.",
    }
  }

  verdict = needs.verdict(state, id)
  Passage {
    heading: capitalized(words.a(state.goods.trinkets[id])),
    body: if verdict == :spare and state.unsold.has(id) {
      spare(state, id)
    } else {
      "{appraisal(verdict)} {motive(state, id)}"
    },
  }
}

// Why she has brought back a spare, and won't give up on it.
fn spare(state: Game, id: Size) -> Text {
  gaps = needs.gaps(state, sort_of(state.goods.trinkets[id]) else panic("a spare is nobody's"))
  yours = if gaps == 1 { "a piece for that slot" } else { "pieces for those slots" }
  "You already have {yours} on your shelf. It’s from her nest, and she won’t give up on this one "
    + "until you’ve set yours. She will take any offer."
}

table appraisal(verdict: Verdict) -> Str {
  :piece          => "It would fit your mosaic!"
  :spare or :junk => "It’s no use for the mosaic."
  :owned          => "Oh dear. You’ll have to buy it to give it back."
}

fn motive(state: Game, id: Size) -> Text {
  if state.unsold.has(id) { return another_try(state, id) }

  (feature, trade) = blame(state.goods.trades, state.goods.trinkets[id].look())
    else return "Your trades pointed to nothing better, so she’s trying her luck."

  bought = the(state.goods.trinkets[trade.trinket])
  "You taught her to prize {feature.word()} things when you paid {trade.reward} for {bought}."
}

fn another_try(state: Game, id: Size) -> Text {
  trinket = state.goods.trinkets[id]
  if state.would_give_up(id) {
    return "It’s from her nest, and she will take any offer. If you wave her off, it will hang "
      + "{words.place_name(:chime(trinket.site.fetcher))} for good."
  }

  kept = if trinket.kind.owner is none { "what an empty slot takes" } else { "a neighbor’s thing" }
  "It’s from her nest, and may keep coming back until you buy it, since she never gives up on "
    + "{kept}. She will take any offer."
}

spec fn raised_worth(history: [Trade], at: Size, feature: Feature) -> Bool {
  at < history.size
    and taught_worth(history[..at + 1], feature) > taught_worth(history[..at], feature)
}

// If she prizes this look, finds what she likes best about it, and the latest trade to encourage
// that.
fn blame(history: [Trade], look: Look) -> (Feature, Trade)? {
  // She does prize the feature, and the trade did make her think more of it.
  claim if result is some((feature, trade)) {
    look.has(feature)
      and taught_worth(history, feature) > first_guess
      and any at, past in history { past == trade and raised_worth(history, at, feature) }
  }

  // Whatever she has come to prize, some trade is named.
  claim (result is none) == (expected_reward(history, look) <= first_guess)
  claim never panics

  beliefs = Tastes(history)
  if beliefs.expected(look) <= first_guess { return none }
  favorite = try look.features().max_by(feature => beliefs.worth(feature))
  for at, trade in reverse history {
    invariant taught_worth(history[..at], favorite) > first_guess

    (before, after) = (Tastes(history[..at]), Tastes(history[..at + 1]))
    if after.worth(favorite) > before.worth(favorite) { return (favorite, trade) }
  }

  panic("she prizes only what a trade has raised")
}

fn holding_out(state: Game, id: Size) -> Passage {
  can_grow_bolder = nerve(state.goods.trades) < max_nerve
  warning = if can_grow_bolder { " If you raise yours, she’ll be bolder next time." } else { "" }
  Passage {
    heading: "She’s holding out for {state.asking_price(id)}",
    body: "She has learned that you can do better. You get one last offer, and she’ll come down "
      + "by one peanut, no more.{warning}",
  }
}

fn deal(state: Game, id: Size) -> Passage {
  manner = match state.goods.trades.last()?.haggle {
    some(:raised) => "She gulps it all down. Holding out worked, and she won’t forget it."
    some(:stood_firm) =>
      "She eats with bad grace. Holding out got her nothing, and she has lost some nerve."
    else => "She clears the saucer, and takes a good look at what earned it."
  }

  Passage { heading: "It’s a deal", body: "{manner} {fate(state, id)}" }
}

fn fate(state: Game, id: Size) -> Text {
  name = capitalized(the(state.goods.trinkets[id]))
  match state.goods.places[id] {
    :home => "{name} is back where it belongs."
    :mosaic(_) => "{name} is in your mosaic."
    :shelf if forecast.would_steal_again(state, id) =>
      "If you give it back now, she’ll steal it again."
    else => "{name} is on your shelf."
  }
}

fn no_deal(state: Game, id: Size) -> Passage {
  (name, place) = (the(state.goods.trinkets[id]), state.goods.places[id])
  if place is :chime(_) {
    return Passage {
      heading: "She takes the hint",
      body: "You keep your food, and she drops {name} in the lane. "
        + "It now hangs {words.place_name(place)} for good.",
    }
  }

  Passage {
    heading: "No deal",
    body: "You keep your food, and she takes {name} to her nest. "
      + "She may bring it back another day, for any price.",
  }
}

fn begging(count: Int, can_feed: Bool) -> Passage {
  feeding = if not can_feed {
    "Her young want {peanuts(count)} or a piece of cheese, and you have neither."
  } else if count < brood_size {
    "Feed her young, and more will come."
  } else {
    "That’s her whole brood. Feed them, and they’ll be back."
  }

  Passage {
    heading: if count == 1 {
      "She has sent a youngster"
    } else {
      "She has sent {count} youngsters"
    },
    body: "Word has reached the nest that you’re generous. {feeding} "
      + "Shoo them, and she’ll spend tomorrow’s first errand digging for worms.",
  }
}

fn night(state: Game, is_brood_hungry: Bool) -> Passage {
  stock = state.goods
  worried = neighbors.worried(stock).map(neighbor => "{neighbor.title}")
  lane = if worried.is_empty() {
    "Nobody is missing a thing."
  } else {
    "{words.listed(worried)} will lie awake over what’s missing, and think the less of you."
  }

  willing = Neighbor.all
    .filter(neighbor => favors.refusal(state, neighbor) is none)
    .map(neighbor => "{neighbor.title}")
  favor = if willing.is_empty() {
    ""
  } else {
    " Before bed, you could ask a favor of {words.listed(willing, last_joint: "or")}."
  }

  breakfast = "You’ll have {peanuts(neighbors.morning_food(stock).peanuts)} more in the morning."
  worms = if is_brood_hungry { " The magpie won’t come until midday." } else { "" }
  Passage { heading: "Night falls on Rowan Lane", body: "{lane}{favor} {breakfast}{worms}" }
}

fn ending(state: Game) -> Passage {
  crimes = match state.thefts {
    0 => "She never stole a thing."
    1 => "She stole just once, and you put it right."
    else => "She stole {state.thefts} times, and you put it all right."
  }

  Passage {
    heading: "The {state.pattern.name} is finished",
    body: "It took {state.day} days and {state.goods.trades.size} trades. {crimes} "
      + "She still comes by each morning, to look at her work.",
  }
}

// What happens when you give this trinket back.
pub fn thanks(state: Game, id: Size) -> Text {
  owner = state.goods.trinkets[id].kind.owner else panic("only what's owned can be given back")
  if state.goodwill.reward_for(id).cheese > 0 {
    "{owner.title} is so relieved that you get a piece of cheese."
  } else {
    "“Again?” says {owner.title}. There’s no cheese this time."
  }
}

// Why this neighbor can't do you a favor.
pub fn excuse(state: Game, neighbor: Neighbor, reason: Refusal) -> Text {
  match reason {
    :not_night => "Favors are asked at night."
    :already_asked => "You’ve had tonight’s favor."
    :no_hearts => "{neighbor.title} has no hearts left, and won’t help."
    :missing_something => "{neighbor.title} won’t help while missing something."
    :nothing_to_fetch => "{neighbor.title} can’t fetch anything that you still need."
    :too_little_junk =>
      "You have too little junk: {favors.junk(state).size.with_noun("piece", "pieces")}."
  }
}

// What happens when you ask for this piece.
pub fn delivery(state: Game, id: Size) -> Text {
  piece = state.goods.trinkets[id]
  "{piece.site.fetcher.title} fetches {the(piece)}. It’s on your shelf."
}
