// The game that's being played, which the browser keeps between visits.
import storage
import ./rules/game { Game, Move }

// Everyone's first game is on the same lane.
const first_seed = 5

live saved = storage.slot("magpie", Game(:poppy, first_seed))

pub live now: Game = @saved.value

pub fn play(move: Move) { @saved.change(it => it.play(move)) }
