// The three prizes that a finished game can earn.
import ./game { Game }
import ./lane { Neighbor }
import ./neighbors { max_hearts }

pub const fair_day = 8
pub const theft_allowance = 4

pub type Rosette = punctual | honest | neighborly

// Once this is false, it stays false for the rest of the game.
pub fn Rosette.is_in_reach(self, state: Game) -> Bool {
  match self {
    :punctual => state.day <= fair_day
    :honest => state.thefts <= theft_allowance
    :neighborly => Neighbor.all.all(neighbor => state.goodwill.hearts(neighbor) == max_hearts)
  }
}
