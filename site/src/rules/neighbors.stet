// What the neighbors are missing, and what they think of you for it.
import json { Json }
import ./food { Food }
import ./goods { Goods }
import ./lane { Neighbor }
import ./tastes { crumbs_per_peanut }

pub const max_hearts = 3

const effort_per_return = 100

pub type Goodwill {
  // A neighbor is listed once for each night that they went to bed missing something.
  grievances: List<Neighbor> = [],
  // A trinket is listed once for each time that you gave it back.
  returns: List<Size> = [],
}

pub Goodwill is Json

pub fn Goodwill.new() -> Goodwill { Goodwill {} }

pub fn Goodwill.hearts(self, neighbor: Neighbor) -> Int {
  max(0, max_hearts - @grievances.count(other => other == neighbor))
}

pub fn Goodwill.pass_night(edit self, stock: Goods) { @grievances.extend(worried(stock)) }

// A thing earns a reward only the first time that it comes back, so thieving doesn't pay for long.
pub fn Goodwill.reward_for(self, id: Size) -> Food {
  if @returns.has(id) { Food {} } else { Food { cheese: 1 } }
}

pub fn Goodwill.note_return(edit self, id: Size) { @returns.push(id) }

pub fn Goodwill.times_returned(self, id: Int) -> Int { @returns.count(other => other == id) }

// How many returns there have been of the things that come before this one in the lane's list.
pub spec fn Goodwill.returns_before(self, id: Int) -> Int { @returns.count(other => other < id) }

// Each time that a thing comes back, its owner watches it more closely, and the magpie has to
// circle for longer before she can take it.
pub fn Goodwill.extra_effort(self, id: Size) -> Int {
  claim result == crumbs_per_peanut * @times_returned(id)

  @returns.count(other => other == id) * effort_per_return
}

pub fn missed_by(stock: Goods, neighbor: Neighbor) -> List<Size> {
  claim every id, trinket in stock.trinkets {
    if trinket.kind.owner == neighbor and stock.places[id] != :home { result.has(id) }
  }

  claim every id in result {
    id < stock.trinkets.size
      and stock.trinkets[id].kind.owner == neighbor
      and stock.places[id] != :home
  }

  var missed = List<Size>()
  for id, trinket in stock.trinkets {
    if trinket.kind.owner == neighbor and stock.places[id] != :home { missed.push(id) }
  }

  missed
}

pub fn worried(stock: Goods) -> List<Neighbor> {
  claim every id, trinket in stock.trinkets {
    if trinket.kind.owner is some(owner) and stock.places[id] != :home { result.has(owner) }
  }

  claim every neighbor in result {
    any id, trinket in stock.trinkets {
      trinket.kind.owner == neighbor and stock.places[id] != :home
    }
  }

  Neighbor.all.filter(neighbor => not missed_by(stock, neighbor).is_empty())
}

// You buy three peanuts a day, and each neighbor who isn't missing anything drops off another.
pub fn morning_food(stock: Goods) -> Food {
  Food { peanuts: 3 + Neighbor.all.size - worried(stock).size }
}
