// The game that's being played, which the browser keeps between visits.
import storage
import widgets/toasts
import ./news
import ./rules/food { Food }
import ./rules/forecast
import ./rules/game { Game, Move }
import ./rules/mosaic { Pattern }
import ./story

pub const flight_time = 1100ms

// Everyone's first game is on the same lane, which is a gentle one.
const first_seed = 5

// Earlier versions of the page saved here. Their game is carried on until this one has its own.
live inherited = storage.slot("magpie", Game(:poppy, first_seed))

// In any other area, a browser that's killed can lose a minute of moves.
live saved =
  storage.slot("magpie", @inherited.value, area: :unsent, on.outside_change: hear_other_tab())

pub live now: Game = @saved.value

// The offer that you're putting together. The food stays in the pantry until she accepts it.
pub var saucer = Food {}

pub live plan = forecast.plan(@now, @saucer)

fn hear_other_tab() {
  news.note_change()
  @saucer = Food {}
}

// If this tab has missed another's moves, your choice was about something else, and is dropped.
fn was_behind() -> Bool {
  // A tab that has been away may have an old copy of storage, and only waiting for news shows that.
  if await news.has_missed_any() { return true }

  // Even in a tab that has been running, the copy may have a save that the page hasn't yet shown.
  shown = @now
  @saved.read_again()
  @now != shown
}

pub action play(move: Move) {
  skip if running

  if await was_behind() { return }
  if move is :give_back(id) and @now.allows(move) { toasts.show(story.thanks(@now, id)) }
  if move is :ask_favor(id) and @now.allows(move) { toasts.show(story.delivery(@now, id)) }
  save_move(move)
  if @now.stage is not :bargaining(_, _) { @saucer = Food {} }
}

pub action start(pattern: Pattern) {
  skip if running

  if await was_behind() { return }
  save_new_game(pattern)
  @saucer = Food {}
}

// The claims in app.stet let only these two write to storage, so they should do nothing else.
fn save_move(move: Move) { @saved.change(it => it.play(move)) }
fn save_new_game(pattern: Pattern) { @saved.set(Game(pattern, Random.below(1_000_000))) }

pub fn can_add(morsel: Food) -> Bool { @now.allows(:offer(@saucer.plus(morsel))) }

pub fn add(morsel: Food) {
  if can_add(morsel) { @saucer = @saucer.plus(morsel) }
}

pub fn take_back(morsel: Food) {
  served = @saucer
  if served.covers(morsel) { @saucer = served.minus(morsel) }
}

// The magpie makes her own moves, each after the time that it takes to fly there.
//
// This doesn't ask `was_behind`, since nobody chose the move, and dropping it could leave her in
// the air. The tab catches up during the flight instead. The move is then played on the newest
// save, where it does nothing unless she's on the same leg of an errand.
task fly {
  restart on @now.stage

  move = [Move.pick_up, :land].first_where(hers => @now.allows(hers)) else return
  await news.catch_up(at_least: flight_time)
  save_move(move)
}

task warn_of_unreadable_save {
  run while @saved.is_unreadable or (@saved.found is none and @inherited.is_unreadable)

  toasts.show(
    "Your saved game couldn’t be read, so it has been set aside.",
    kind: :warning,
    duration: 0s,
  )
}
