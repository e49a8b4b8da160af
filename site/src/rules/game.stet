// One summer with the magpie: whose turn it is, and what each move does.
import json { Json }
import ./begging { Beggars, Softness }
import ./counting
import ./errands { Errand, Sighting }
import ./favor_terms {
  fetcher_of, is_granted, is_junk_on_shelf, junk_before, price_of, times_stolen,
}
import ./favors
import ./food { Food, Reward, saucer_limit }
import ./goods { Favor, Goods }
import ./haggling
import ./lane { Neighbor, nest_effort }
import ./mosaic { Pattern }
import ./needs
import ./neighbors { Goodwill }
import ./outlook { effort_for, has_something_to_fetch, is_best_errand }
import ./scatter { scatter }
import ./tastes { Tastes }
import ./trades

pub const errands_per_day = 3

const first_pantry = Food { peanuts: 6, cheese: 1 }

pub type Stage =
  | flying_out(trinket: Size)
  | flying_back(trinket: Size)
  | bargaining(trinket: Size, refused: Reward?)
  | traded(trinket: Size)
  | flown_off(trinket: Size)
  | begging(count: Beggars)
  | night(is_brood_hungry: Bool)

// The first two moves are the magpie's, and the rest are yours.
pub type Move =
  | pick_up
  | land
  | offer(Food)
  | wave_off
  | carry_on
  | feed
  | shoo
  | sleep
  | set_piece(trinket: Size)
  | give_back(trinket: Size)
  | ask_favor(piece: Size)

pub type Game {
  pub readonly pattern: Pattern,
  pub readonly goods: Goods,
  pub readonly stage: Stage,
  pub readonly day: Int = 1,
  pub readonly errands_today: Int = 1,
  pub readonly goodwill: Goodwill = Goodwill(),
  pub readonly thefts: Int = 0,
  pub readonly softness: Softness = 0,
  // What she has taken to her nest and not sold since. That includes what she has given up on.
  pub readonly unsold: List<Size> = [],
}
  // The magpie has the one trinket that she's bringing or selling, and otherwise has none.
  claim every id in 0..@goods.places.size {
    (@goods.places[id] == :magpie) == (@stage.held() == id)
  }
  claim if @stage.subject() is some(id) { id < @goods.places.size }
  // Each piece of the mosaic suits its slot, and has that slot to itself.
  // allow(slow-guard): A lane has only 36 trinkets.
  claim every id in 0..@goods.places.size {
    if @goods.places[id] is :mosaic(slot) {
      slot < @pattern.slots().size
        and @pattern.slots()[slot].takes(@goods.trinkets[id])
        and every other in 0..id { @goods.places[other] != :mosaic(slot) }
    }
  }

  // No chime has a neighbor's thing in it, or anything that the mosaic could use.
  // allow(slow-guard): A lane has only 36 trinkets.
  claim every id, trinket in @goods.trinkets {
    if @goods.places[id] is :chime(_) {
      trinket.kind.owner is none and every index, slot in @pattern.slots() {
        not slot.takes(trinket) or @goods.places.has(:mosaic(index))
      }
    }
  }

  // She never goes after anything that's yours, or in a chime.
  claim if @stage is :flying_out(id) { not @goods.places[id].is_safe() }
  // The deal that's announced is her latest trade.
  claim if @stage is :traded(id) { @goods.trades.last()?.trinket == id }
  // Everything in her nest is listed as unsold, and nothing that's yours or in its spot.
  // allow(slow-guard): A lane has only 36 trinkets.
  claim every id in 0..@goods.places.size {
    match @goods.places[id] {
      :nest(_) => @unsold.has(id)
      :home | :shelf | :mosaic(_) => not @unsold.has(id)
      :magpie | :chime(_) => true
    }
  }

  // A thing has gone back once for each time that it came to you, unless you still have it or paid
  // with it. What a favor brings never goes back, so returns tell her nothing that trades don't.
  // allow(slow-guard): A lane has only 36 trinkets.
  claim every id in 0..@goods.places.size {
    @goodwill.times_returned(id) + Int(@goods.places[id].is_safe() and not @unsold.has(id))
      == @goods.trades.count(trade => trade.trinket == id)
        + @goods.favors.count(favor => favor.piece == id)
  }

  // The rest are claims of `play`, and of any other way to change a game that's added later.

  // No trinket is ever made, lost or turned into another, and the picture stays the same.
  claim every pub method {
    @goods.trinkets == old @goods.trinkets and @pattern == old @pattern
  }
  // An earlier trade is never changed or forgotten.
  claim every pub method { @goods.trades.starts_with(old @goods.trades) }
  // Nor is an earlier favor, and nothing leaves a chime.
  claim every pub method { @goods.favors.starts_with(old @goods.favors) }
  claim every pub method {
    every id in 0..@goods.places.size {
      if old @goods.places[id] is :chime(_) { @goods.places[id] == old @goods.places[id] }
    }
  }
  // Each errand that she starts is the best one that she has that day.
  claim every pub method {
    if @stage is :flying_out(id) and @stage != old @stage { is_best_errand(self, id, @day) }
  }
  // She never comes by a trinket without flying for it.
  claim every pub method {
    if @stage.held() is some(id) and old @stage.held() != id { old @stage == :flying_out(id) }
  }

pub Stage is Json
pub Game is Json

// The trinket that this stage is about.
pub fn Stage.subject(self) -> Size? {
  match self {
    :flying_out(id) | :flying_back(id) | :bargaining(id, _) | :traded(id) | :flown_off(id) => id
    :begging(_) | :night(_) => none
  }
}

pub fn Stage.held(self) -> Size? {
  if self is :flying_back(id) | :bargaining(id, _) { id } else { none }
}

pub fn Game.new(pattern: Pattern, seed: Int) -> Game {
  // She starts with nothing learned, and has taken only the trinket that's on your sill.
  claim result.goods.trades.is_empty() and result.stage == :bargaining(0, none)
  claim result.unsold.is_empty()
  claim every id in 1..result.goods.places.size { result.goods.places[id] == :home }
  claim every id in 0..result.goods.places.size { result.goodwill.times_returned(id) == 0 }

  var start = Goods(scatter(pattern, seed))
  if start.trinkets.is_empty() { panic("every lane starts with a blue tile") }
  start.stock(first_pantry)
  start.move(0, :magpie)
  Game { pattern, goods: start, stage: :bargaining(0, none) }
}

pub fn Game.allows(self, move: Move) -> Bool {
  if @is_won() { return false }
  match move {
    :pick_up => @stage is :flying_out(_)
    :land => @stage is :flying_back(_)
    :offer(payment) => @stage is :bargaining(_, _) and @can_serve(payment)
    :wave_off => @stage is :bargaining(_, _)
    :carry_on => @stage is :traded(_) | :flown_off(_)
    :feed => @stage is :begging(count) and @goods.pantry.covers(begging.meal(count, @goods.pantry))
    :shoo => @stage is :begging(_)
    :sleep => @stage is :night(_)
    :set_piece(id) => @is_on_shelf(id) and @free_slot(id) is not none
    :give_back(id) => @is_on_shelf(id) and @goods.trinkets[id].kind.owner is not none
    :ask_favor(piece) => favors.can_fetch(self, piece)
  }
}

// Whether this move leaves her free to choose an errand.
pub spec fn Game.frees_her(self, move: Move) -> Bool {
  not @is_won() and (move, @stage) is (:carry_on, :traded(_) | :flown_off(_)) | (:sleep, :night(_))
}

// Whether this has been in her nest, is nobody's, and fits no empty slot.
pub spec fn Game.is_hopeless(self, id: Int) -> Bool {
  @unsold.any(other => other == id)
    and @goods.trinkets[id].kind.owner is none
    and every index, slot in @pattern.slots() {
      not slot.takes(@goods.trinkets[id]) or @goods.places.has(:mosaic(index))
    }
}

// A move that isn't allowed changes nothing, so a second click or a second tab can do no harm.
//
// Its claims are grouped under the names that README.md uses in "What is proved".
pub fn Game.play(edit self, move: Move) {
  spec is_favor = move is :ask_favor(piece) and is_granted(old self, piece)

  // ---- Any move ----

  claim if not (old self).allows(move) { identical(self, old self) }

  // A game that's won stays as it is.
  claim if (old self).is_won() { identical(self, old self) }

  // These five add to the thefts, the days and the food, which only a forged save could overflow.
  claim never panics except [Game.pick_up, Game.sleep, Game.sightings, Food.plus, Goods.stock]

  // ---- Places ----

  // A trinket leaves its spot only when she picks it up or a neighbor fetches it for you, and
  // returns only when you give it back.
  claim every id in 0..@goods.places.size {
    if old @goods.places[id] == :home {
      @goods.places[id] == :home
        or (move == :pick_up and @stage == :flying_back(id))
        or (is_favor and move == :ask_favor(id))
    } else {
      @goods.places[id] != :home or move == :give_back(id)
    }
  }

  // What she doesn't sell goes to her nest that day, unless you wave her off and she gives up on
  // it. It stays in her nest until she picks it up.
  claim every id in 0..@goods.places.size {
    match old @goods.places[id] {
      :magpie => @goods.places[id] is :magpie | :shelf
        or @goods.places[id] == :nest(@day)
        or (move == :wave_off and (old self).is_hopeless(id))
      :nest(_) => @goods.places[id] == old @goods.places[id] or @stage == :flying_back(id)
      else => true
    }
  }

  // What she holds is listed as unsold just if she picked it up from her nest.
  claim if @stage.held() is some(id) {
    @unsold.has(id)
      == if old @stage.held() == id {
        old @unsold.has(id)
      } else {
        old @goods.places[id] is :nest(_)
      }
  }

  // Only a bargain that this offer closes, or a favor, makes a trinket yours.
  claim every id in 0..@goods.places.size {
    is_bought = move is :offer(_) and old @stage.held() == id and @stage == :traded(id)
    is_fetched = is_favor and move == :ask_favor(id)
    (is_bought or is_fetched)
      == (@goods.places[id].is_yours() and not old @goods.places[id].is_yours())
  }

  // Nothing leaves the mosaic, and nothing leaves the shelf unless you move it, or it's junk that
  // pays for a favor.
  claim every id in 0..@goods.places.size {
    if old @goods.places[id].is_yours() and move != :set_piece(id) and move != :give_back(id) {
      @goods.places[id] == old @goods.places[id] or (is_favor and is_junk_on_shelf(old self, id))
    }
  }

  // Giving back something from the shelf puts it in its spot, if a neighbor owns it.
  claim if move is :give_back(id)
      and old @goods.places.get(id) == :shelf
      and not (old self).is_won() {
    @goods.places[id] == if @goods.trinkets[id].kind.owner is none { :shelf } else { :home }
  }

  // Setting something from the shelf puts it in the mosaic, if an empty slot takes it.
  claim if move is :set_piece(id)
      and old @goods.places.get(id) == :shelf
      and not (old self).is_won() {
    has_room = any index, slot in @pattern.slots() {
      slot.takes(@goods.trinkets[id]) and not (old @goods.places).has(:mosaic(index))
    }

    if has_room { @goods.places[id] is :mosaic(_) } else { @goods.places[id] == :shelf }
  }

  // So neither is ever allowed and then left undone.
  claim if move is :give_back(id) | :set_piece(id) and (old self).allows(move) {
    old @goods.places[id] == :shelf and @goods.places[id] != :shelf
  }

  // ---- Errands ----

  // An errand starts only when you carry on or sleep.
  claim if @stage is :flying_out(_) and @stage != old @stage { (old self).frees_her(move) }

  // She then sets off just if she has something to fetch, and one of the day's three errands left.
  // A hungry brood has cost her the first.
  claim if (old self).frees_her(move) {
    spent = if old @stage is :night(is_brood_hungry) {
      Int(is_brood_hungry)
    } else {
      old @errands_today
    }

    if spent < 3 and has_something_to_fetch(self, @day) {
      @stage is :flying_out(_) and @errands_today == spent + 1
    } else {
      @stage is :begging(_) | :night(_)
    }
  } else {
    @errands_today == old @errands_today
  }

  // She picks up the trinket that she flew for, and lands with it. No other move diverts her.
  claim if not (old self).is_won() {
    match old @stage {
      :flying_out(id) => @stage == if move == :pick_up { :flying_back(id) } else { old @stage }
      :flying_back(id) => @stage == if move == :land { :bargaining(id, none) } else { old @stage }
      else => true
    }
  }

  // Only a night's sleep brings the next day.
  claim @day == old @day + Int(move == :sleep and (old self).frees_her(move))

  // Only its return makes an owner watch a thing more closely.
  claim every id in 0..@goods.places.size {
    is_returned = old @goods.places[id] != :home and @goods.places[id] == :home
    @goodwill.times_returned(id) == old @goodwill.times_returned(id) + Int(is_returned)
  }

  // ---- Offers ----

  // An offer moves both the trinket and the food, or it moves neither.
  claim if move is :offer(payment) and old @stage is :bargaining(id, _) {
    if @stage == :traded(id) {
      @goods.places[id] == :shelf
        and @goods.pantry.peanuts == old @goods.pantry.peanuts - payment.peanuts
        and @goods.pantry.cheese == old @goods.pantry.cheese - payment.cheese
        and @goods.trades.size == old @goods.trades.size + 1
        and @goods.trades.last()?.look == @goods.trinkets[id].look()
        and @goods.trades.last()?.reward == payment.value()
    } else {
      not @goods.places[id].is_yours()
        and @goods.pantry == old @goods.pantry
        and @goods.trades == old @goods.trades
    }
  }

  // An offer that meets her price always makes a trade.
  claim if move is :offer(payment) and old @stage is :bargaining(id, _) {
    if not (old self).is_won()
        and (old self).can_serve(payment)
        and payment.value() >= (old self).asking_price(id) {
      @stage == :traded(id)
    }
  }

  // She holds out against a first offer below her price, and then comes down by just a peanut.
  claim if move is :offer(payment)
      and old @stage is :bargaining(id, refused)
      and (old self).allows(move) {
    price = (old self).asking_price(id)
    if refused is none {
      if payment.value() < price { @stage is :bargaining(_, some(_)) }
    } else {
      @stage == if payment.value() < price - 1 { :flown_off(id) } else { :traded(id) }
    }
  }

  // Any offer buys what she has brought back from her nest.
  claim if move is :offer(_) and old @stage is :bargaining(id, _) and (old self).allows(move) {
    if old @unsold.has(id) { @stage == :traded(id) }
  }

  // Only an offer can teach her anything.
  claim if move is not :offer(_) { @goods.trades == old @goods.trades }

  // She remembers a new trade just when a new deal is announced.
  claim (@goods.trades != old @goods.trades) == (@stage is :traded(_) and @stage != old @stage)

  // ---- Food ----

  // Only an offer or the youngsters' meal takes anything from the pantry.
  claim if move is not :offer(_) | :feed { @goods.pantry.covers(old @goods.pantry) }

  // The youngsters eat a peanut each, or else one piece of cheese between them.
  claim if move == :feed and old @stage is :begging(count) and (old self).allows(move) {
    peanuts = old @goods.pantry.peanuts - @goods.pantry.peanuts
    cheese = old @goods.pantry.cheese - @goods.pantry.cheese
    (peanuts == count and cheese == 0) or (peanuts == 0 and cheese == 1)
  }

  // However things stand, each morning brings a peanut for each of her three errands.
  claim if @day != old @day { @goods.pantry.peanuts >= old @goods.pantry.peanuts + 3 }

  // ---- Favors ----

  // A favor that its rules don't allow changes nothing.
  claim if move is :ask_favor(_) and not is_favor { identical(self, old self) }

  // One that they do allow is noted, and nothing else notes one.
  claim if move is :ask_favor(piece) and is_favor {
    @goods.favors == old @goods.favors + [Favor { piece, night: @day }]
  } else {
    @goods.favors == old @goods.favors
  }

  // It moves the piece to your shelf, and the first of your junk to its neighbor's chime.
  claim if move is :ask_favor(piece) and is_favor {
    neighbor = fetcher_of(@goods.trinkets[piece].site)
    every id in 0..@goods.places.size {
      is_paid =
        is_junk_on_shelf(old self, id) and junk_before(old self, id) < price_of(old self, neighbor)
      @goods.places[id]
        == if id == piece {
          :shelf
        } else if is_paid {
          :chime(neighbor)
        } else {
          old @goods.places[id]
        }
    }
  }

  // That chime gains exactly the price.
  claim if move is :ask_favor(piece) and is_favor {
    neighbor = fetcher_of(@goods.trinkets[piece].site)
    @goods.places.count(place => place == :chime(neighbor))
      == (old @goods.places).count(place => place == :chime(neighbor))
        + price_of(old self, neighbor)
  }

  // It changes nothing else, so it costs no food, errand or heart, and teaches her nothing.
  claim if move is :ask_favor(_) {
    identical(self, Game { ..old self, goods: @goods })
      and @goods.pantry == old @goods.pantry
      and @goods.trades == old @goods.trades
  }

  // ---- Waving off ----

  // Waving her off sends what she has given up on to its neighbor's chime, and anything else to her
  // nest. No other trinket moves.
  claim if move == :wave_off and old @stage is :bargaining(held, _) and not (old self).is_won() {
    @stage == :flown_off(held) and every id, trinket in @goods.trinkets {
      @goods.places[id]
        == if id != held {
          old @goods.places[id]
        } else if (old self).is_hopeless(id) {
          :chime(fetcher_of(trinket.site))
        } else {
          :nest(@day)
        }
    }
  }

  // It costs no food or heart, teaches her nothing, and leaves the night's favor and its price
  // alone.
  claim if move == :wave_off {
    identical(self, Game { ..old self, goods: @goods, stage: @stage, unsold: @unsold })
      and @goods.pantry == old @goods.pantry
      and @goods.trades == old @goods.trades
      and @goods.favors == old @goods.favors
      and every neighbor: Neighbor { price_of(self, neighbor) == price_of(old self, neighbor) }
  }

  // You never lose a thing to a chime unless you paid with it, or had two chances to buy it.
  claim every id in 0..@goods.places.size {
    if @goods.places[id] is :chime(_) and old @goods.places[id] is not :chime(_) {
      (is_favor and old @goods.places[id] == :shelf)
        or (move == :wave_off
          and old @stage.held() == id
          and (old @unsold).any(other => other == id))
    }
  }

  // ---- Thefts ----

  // A theft is counted just when a neighbor's thing leaves its spot.
  claim if @stage is :flying_back(id) and old @goods.places[id] == :home {
    @thefts == old @thefts + Int(@goods.trinkets[id].kind.owner is not none)
  } else {
    @thefts == old @thefts
  }

  // Each theft adds one to the count that its owner's price is made from. Nothing else changes it.
  claim every id, trinket in @goods.trinkets {
    is_taken = old @goods.places[id] == :home and @goods.places[id] != :home
    trinket.kind.owner is none
      or times_stolen(self, id) == times_stolen(old self, id) + Int(is_taken)
  }

  if not @allows(move) { return }
  match (move, @stage) {
    (:pick_up, :flying_out(id)) => @pick_up(id)
    (:land, :flying_back(id)) => @stage = :bargaining(id, none)
    (:offer(payment), :bargaining(id, refused)) => @offer(id, payment, refused)
    (:wave_off, :bargaining(id, _)) => @wave_off(id)
    (:carry_on, _) => @carry_on()
    (:feed, :begging(count)) => @feed(begging.meal(count, @goods.pantry))
    (:shoo, _) => @shoo()
    (:sleep, :night(is_brood_hungry)) => @sleep(is_brood_hungry)
    (:set_piece(id), _) => if @free_slot(id) is some(slot) { @goods.move(id, :mosaic(slot)) }
    (:give_back(id), _) => @give_back(id)
    (:ask_favor(piece), _) => @ask_favor(piece)
    else => panic("a move was allowed out of turn")
  }
}

pub fn Game.pieces_set(self) -> Int { @goods.places.count(place => place is :mosaic(_)) }

pub fn Game.is_won(self) -> Bool {
  // It's a win just when every slot has its piece and nothing is missing.
  spec is_full = every slot in 0..@pattern.slots().size { @goods.places.has(:mosaic(slot)) }
  spec is_anything_missing = any id, trinket in @goods.trinkets {
    trinket.kind.owner is not none and @goods.places[id] != :home
  }

  claim result == (is_full and not is_anything_missing)

  proof counting.a_full_count_fills_every_slot(@goods.places, @pattern.slots().size)
  @pieces_set() == @pattern.slots().size and neighbors.worried(@goods).is_empty()
}

pub fn Game.can_serve(self, payment: Food) -> Bool {
  spec is_affordable =
    payment.peanuts <= @goods.pantry.peanuts and payment.cheese <= @goods.pantry.cheese
  claim result == (is_affordable and payment != Food {} and payment.value() <= 9)

  @goods.pantry.covers(payment) and 1 <= payment.value() <= saucer_limit
}

pub fn Game.asking_price(self, id: Size) -> Reward {
  // Once she has failed to sell something, she'll take anything for it.
  if @unsold.has(id) { return 1 }
  expected = Tastes(@goods.trades).expected(@goods.trinkets[id].look())
  haggling.asking_price(expected, haggling.nerve(@goods.trades))
}

// Whether she would give up on this trinket if you waved her off. Nothing leaves a chime, so she
// keeps whatever you might need in order to win.
pub fn Game.would_give_up(self, id: Size) -> Bool {
  require id < @goods.trinkets.size
  claim result == @is_hopeless(id)

  @unsold.has(id) and needs.is_junk(self, id)
}

// The first empty slot of the mosaic that this trinket would fit.
pub fn Game.free_slot(self, id: Size) -> Size? {
  require id < @goods.trinkets.size

  for index, slot in @pattern.slots() {
    if slot.takes(@goods.trinkets[id]) and not @goods.places.has(:mosaic(index)) { return index }
  }

  none
}

pub spec fn Game.next_errand_day(self) -> Int {
  if @errands_today >= errands_per_day and @stage is not :flying_out(_) { @day + 1 } else { @day }
}

// What she could fetch next, which while she's flying out means on this errand.
pub fn Game.sightings(self) -> List<Sighting> {
  // She sees just what's in her reach, once each and in the lane's order, and sees it as it is.
  claim every seen in result {
    seen.look == @goods.trinkets[seen.trinket].look()
      and effort_for(self, seen.trinket, @next_errand_day()) == seen.effort
  }

  claim every id in 0..@goods.places.size {
    if effort_for(self, id, @next_errand_day()) is not none {
      any seen in result { seen.trinket == id }
    }
  }

  claim every later in 0..result.size {
    every earlier in 0..later { result[earlier].trinket < result[later].trinket }
  }

  // So she overlooks nothing that's in its spot, whoever owns it.
  claim every id, trinket in @goods.trinkets {
    if @goods.places[id] == :home {
      any seen in result {
        seen.trinket == id
          and seen.look == trinket.look()
          and seen.effort == trinket.site.effort + @goodwill.extra_effort(id)
      }
    }
  }

  is_today = @stage is :flying_out(_) or @errands_today < errands_per_day
  errand_day = if is_today { @day } else { @day + 1 }
  var seen = List<Sighting>()
  for id, trinket in @goods.trinkets {
    effort = match @goods.places[id] {
      :home => trinket.site.effort + @goodwill.extra_effort(id)
      :nest(since_day) if since_day < errand_day => nest_effort
      else => continue
    }

    seen.push(Sighting { trinket: id, look: trinket.look(), effort })
  }

  seen
}

pub fn Game.next_errand(self) -> Errand? {
  claim (result is not none) == has_something_to_fetch(self, @next_errand_day())
  claim if result is some(errand) { is_best_errand(self, errand.trinket, @next_errand_day()) }

  errands.choose(@goods.trades, @sightings())
}

fn Game.is_on_shelf(self, id: Size) -> Bool { @goods.places.get(id) == :shelf }

fn Game.pick_up(edit self, id: Size) {
  proved require @stage == :flying_out(id)

  if @goods.would_be_theft(id) { @thefts += 1 }
  @goods.move(id, :magpie)
  @stage = :flying_back(id)
}

fn Game.offer(edit self, id: Size, payment: Food, refused: Reward?) {
  proved require @stage == :bargaining(id, refused) and @can_serve(payment)

  match haggling.answer(@asking_price(id), payment.value(), refused) {
    :accept(haggle) => {
      @goods.exchange(id, payment, haggle)
      @unsold.retain(other => other != id)
      if trades.is_generous(payment.value()) {
        @softness = begging.learn(@softness, :generous_trade)
      }

      @stage = :traded(id)
    }
    :hold_out => @stage = :bargaining(id, payment.value())
    :fly_off => @fly_off(id)
  }
}

fn Game.wave_off(edit self, id: Size) {
  proved require @stage.held() == id

  if @would_give_up(id) {
    @goods.abandon(id)
    @stage = :flown_off(id)
  } else {
    @fly_off(id)
  }
}

fn Game.fly_off(edit self, id: Size) {
  proved require @stage.held() == id

  @goods.move(id, :nest(@day))
  if not @unsold.has(id) { @unsold.push(id) }
  @stage = :flown_off(id)
}

fn Game.give_back(edit self, id: Size) {
  proved require @is_on_shelf(id) and @goods.trinkets[id].kind.owner is not none

  @goods.move(id, :home)
  @goods.stock(@goodwill.reward_for(id))
  @goodwill.note_return(id)
}

fn Game.ask_favor(edit self, piece: Size) {
  proved require favors.can_fetch(self, piece)

  neighbor = @goods.trinkets[piece].site.fetcher
  junk = favors.payment(self, neighbor)
  @goods.swap(Favor { piece, night: @day }, junk, neighbor)
  prove every index in 0..@pattern.slots().size {
    if (old @goods.places).has(:mosaic(index)) { @goods.places.has(:mosaic(index)) }
  }
}

fn Game.carry_on(edit self) {
  proved require @stage.held() is none

  // Every errand starts here, and is her choice from her trades and from what she can see.
  claim if @stage is :flying_out(id) {
    errands.choose(@goods.trades, (old self).sightings())?.trinket == id
  }

  // Once she has set off, it's still the best of her sightings, which the notebook shows.
  claim if @stage is :flying_out(id) { is_best_errand(self, id, @next_errand_day()) }

  if @errands_today < errands_per_day and @next_errand() is some(errand) {
    @errands_today += 1
    @stage = :flying_out(errand.trinket)
  } else {
    @errands_today = errands_per_day
    count = begging.beggars(@softness)
    @stage = if count > 0 { :begging(count) } else { :night(is_brood_hungry: false) }
  }
}

fn Game.feed(edit self, meal: Food) {
  proved require @stage is :begging(_) and @goods.pantry.covers(meal)

  @goods.give_away(meal)
  @softness = begging.learn(@softness, :fed)
  @stage = :night(is_brood_hungry: false)
}

fn Game.shoo(edit self) {
  proved require @stage is :begging(_)

  @softness = begging.learn(@softness, :shooed)
  @stage = :night(is_brood_hungry: true)
}

fn Game.sleep(edit self, is_brood_hungry: Bool) {
  proved require @stage is :night(_)

  @goodwill.pass_night(@goods)
  @goods.stock(neighbors.morning_food(@goods))
  @day += 1

  // A hungry brood costs her the morning's errand, which she spends digging for worms.
  @errands_today = if is_brood_hungry { 1 } else { 0 }
  @carry_on()
}
