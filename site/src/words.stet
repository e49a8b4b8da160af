// Names and short phrases that several parts of the page share.
import ./rules/game { Game }
import ./rules/tastes { crumbs_per_peanut }
import ./rules/trinkets { Place, Trinket }

pub type TimeOfDay = morning | midday | afternoon | dusk | night

pub fn time_of_day(state: Game) -> TimeOfDay {
  match (state.stage, state.errands_today) {
    (:night(_), _) => :night
    (:begging(_), _) => :dusk
    (_, 1) => :morning
    (_, 2) => :midday
    else => :afternoon
  }
}

pub fn capitalized(phrase: Str) -> Text { phrase[..1].upper_ascii() + phrase[1..] }

// Gives "the blue tile", or "Luis’s silver teaspoon".
pub fn the(trinket: Trinket) -> Text {
  owner = trinket.kind.owner else return "the {trinket.title()}"
  "{owner.title}’s {trinket.title()}"
}

pub fn whereabouts(trinket: Trinket, place: Place) -> Text {
  name = capitalized(the(trinket))
  match place {
    :home => "{name}: {trinket.kind.shape.name} and {trinket.kind.shine.name}"
    :magpie => "{name} was here. The magpie has it."
    :shelf => "{name} was here. It’s on your shelf."
    :nest(_) => "{name} was here. It’s in her nest."
    :mosaic(_) => "{name} was here. It’s in your mosaic."
    :chime(_) => "{name} was here. It’s {place_name(place)}."
  }
}

pub fn place_name(place: Place) -> Text {
  match place {
    :home => "still there"
    :magpie => "with the magpie"
    :shelf => "on your shelf"
    :nest(_) => "in her nest"
    :mosaic(_) => "in your mosaic"
    :chime(neighbor) => "in {neighbor.title}’s wind chime"
  }
}

// Gives "a blue tile", or "Luis’s silver teaspoon".
pub fn a(trinket: Trinket) -> Text {
  if trinket.kind.owner is none { "a {trinket.title()}" } else { the(trinket) }
}

pub fn peanuts(count: Int) -> Text { count.with_noun("peanut", "peanuts") }

pub fn junk(count: Int) -> Text { count.with_noun("piece of junk", "pieces of junk") }

// Gives "a", "a and b" or "a, b and c".
pub fn listed(items: [Text], last_joint: Str = "and") -> Text {
  if items.size < 2 { return items.join("") }
  "{items[..items.size - 1].join(", ")} {last_joint} {items[items.size - 1]}"
}

// Writes a number of crumbs in peanuts, as in "2.75".
pub fn figure(crumbs: Int) -> Text { (F64(crumbs) / F64(crumbs_per_peanut)).to_fixed(2) }
