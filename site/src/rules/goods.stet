// Where every trinket and every peanut is. Only this file can move either.
import json { Json }
import ./food { Food, saucer_limit }
import ./lane { Neighbor }
import ./trades { Haggle, Trade }
import ./trinkets { Place, Trinket }

// A piece that a neighbor fetched for you, and the day on whose night you asked.
pub data Favor { piece: Size, night: Int }

pub type Goods {
  pub readonly trinkets: List<Trinket>,
  pub readonly places: List<Place>,
  pub readonly pantry: Food = Food {},
  pub readonly trades: List<Trade> = [],
  pub readonly favors: List<Favor> = [],
  received: Int = 0,
  begged: Int = 0,
}
  // Each trinket has exactly one place.
  claim @places.size == @trinkets.size
  // Whatever you have came by a trade or a favor.
  // allow(slow-guard): A lane has only 36 trinkets.
  claim every id in 0..@places.size {
    if @places[id].is_yours() {
      @trades.any(trade => trade.trinket == id) or @favors.any(favor => favor.piece == id)
    }
  }
  // A piece that was fetched for you is nobody's, and never comes within her reach again.
  claim every favor in @favors {
    favor.piece < @places.size
      and @places[favor.piece].is_safe()
      and @trinkets[favor.piece].kind.owner is none
  }
  // No night has two favors.
  // allow(slow-guard): A lane has only 36 trinkets.
  claim every later in 0..@favors.size {
    every earlier in 0..later { @favors[earlier].night != @favors[later].night }
  }
  // She remembers each trade's trinket as it really looks.
  claim every trade in @trades {
    trade.trinket < @trinkets.size and trade.look == @trinkets[trade.trinket].look()
  }
  // All the food that you've had is in the pantry, was paid in a trade or went to the youngsters.
  claim @received == @pantry.value() + @trades.sum(trade => trade.reward) + @begged

pub Favor is Json
pub Goods is Json

pub fn Goods.new(take scattered: List<Trinket>) -> Goods {
  Goods { places: List.filled(scattered.size, Place.home), trinkets: scattered }
}

// The trinkets that are in this place.
pub fn Goods.at(self, place: Place) -> List<Size> { @find(other => other == place) }

pub fn Goods.find(self, is_wanted: fn(Place) -> Bool) -> List<Size> {
  var found = List<Size>()
  for id, place in @places {
    if is_wanted(place) { found.push(id) }
  }

  found
}

// Fetching something again from the nest doesn't count as a second theft.
pub fn Goods.would_be_theft(self, id: Size) -> Bool {
  @places[id] == :home and @trinkets[id].kind.owner is not none
}

pub fn Goods.stock(edit self, gift: Food) {
  @pantry = @pantry.plus(gift)
  @received += gift.value()
}

pub fn Goods.give_away(edit self, meal: Food) {
  proved require @pantry.covers(meal)

  @pantry = @pantry.minus(meal)
  @begged += meal.value()
}

// This can't make a trinket yours, or hang it in a chime. Only the functions below can.
pub fn Goods.move(edit self, id: Size, to: Place) {
  proved require id < @places.size and (@places[id].is_yours() or not to.is_yours())
  proved require @places[id] is not :chime(_) and to is not :chime(_)
  proved require to.is_safe() or not @favors.any(favor => favor.piece == id)

  @places[id] = to
}

pub fn Goods.exchange(edit self, id: Size, payment: Food, haggle: Haggle) {
  proved require id < @places.size and @places[id] == :magpie
  proved require @pantry.covers(payment) and 1 <= payment.value() <= saucer_limit

  @places[id] = :shelf
  @pantry = @pantry.minus(payment)
  @trades.push(Trade { trinket: id, look: @trinkets[id].look(), reward: payment.value(), haggle })
}

// She drops what she's holding, and the neighbor who fetches from its site hangs it up.
pub fn Goods.abandon(edit self, id: Size) {
  proved require id < @places.size and @places[id] == :magpie

  @places[id] = :chime(@trinkets[id].site.fetcher)
}

pub fn Goods.swap(edit self, favor: Favor, junk: [Size], neighbor: Neighbor) {
  proved require @places.get(favor.piece) == :home and @trinkets[favor.piece].kind.owner is none
  proved require every id in junk { @places.get(id) == :shelf }
  proved require every later in 0..junk.size {
    every earlier in 0..later { junk[earlier] != junk[later] }
  }

  proved require every past in @favors { past.night != favor.night }

  claim every id in 0..@places.size {
    @places[id]
      == if id == favor.piece {
        :shelf
      } else if junk.has(id) {
        :chime(neighbor)
      } else {
        old @places[id]
      }
  }

  claim @places.count(place => place == :chime(neighbor))
    == (old @places).count(place => place == :chime(neighbor)) + junk.size
  claim identical(self, Goods { ..old self, places: @places, favors: old @favors + [favor] })

  for id in junk { @places[id] = :chime(neighbor) }
  @places[favor.piece] = :shelf
  @favors.push(favor)
}
