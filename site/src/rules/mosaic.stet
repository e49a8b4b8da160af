// The pictures to make. Each slot takes one color and shape, in any shine.
import json { Json }
import ./looks { Color, Shape }
import ./trinkets { Trinket }

pub type Pattern = poppy | sailboat | dragonfly
pub Pattern is Json

// The position is measured from the middle of the plaque, and the turn is clockwise, in degrees.
pub data Slot { color: Color, shape: Shape, x: Int, y: Int, turn: Int = 0 }

// Pieces of the same sort go in the same slots.
pub data Sort { color: Color, shape: Shape }

pub fn Slot.sort(self) -> Sort { Sort { color: @color, shape: @shape } }

// What a neighbor owns is no sort of piece.
pub fn sort_of(trinket: Trinket) -> Sort? {
  if trinket.kind.owner is none {
    Sort { color: trinket.color, shape: trinket.kind.shape }
  } else {
    none
  }
}

// Nothing that belongs to a neighbor fits, however well it would suit.
pub fn Slot.takes(self, trinket: Trinket) -> Bool {
  claim if trinket.kind.owner is none {
    result == (trinket.look().has(:color(@color)) and trinket.look().has(:shape(@shape)))
  } else {
    not result
  }

  trinket.kind.owner is none and trinket.color == @color and trinket.kind.shape == @shape
}

pub fn Pattern.slots(self) -> [Slot] {
  match self {
    :poppy => poppy
    :sailboat => sailboat
    :dragonfly => dragonfly
  }
}

// Each sort of piece that it takes, in the order of its slots.
pub fn Pattern.sorts(self) -> List<Sort> {
  var sorts = List<Sort>()
  for slot in @slots() {
    if not sorts.has(slot.sort()) { sorts.push(slot.sort()) }
  }

  sorts
}

// Each pattern starts with a blue square, for the tile that begins the story.
const poppy: List<Slot> = [
  Slot { color: :blue, shape: :square, x: 0, y: 86 },
  Slot { color: :blue, shape: :square, x: -42, y: 82, turn: 8 },
  Slot { color: :blue, shape: :square, x: 42, y: 82, turn: -8 },
  Slot { color: :green, shape: :long, x: 0, y: 36 },
  Slot { color: :green, shape: :pointed, x: -34, y: 34, turn: -68 },
  Slot { color: :green, shape: :pointed, x: 34, y: 34, turn: 68 },
  Slot { color: :gold, shape: :round, x: 0, y: -48 },
  Slot { color: :red, shape: :pointed, x: 0, y: -90 },
  Slot { color: :red, shape: :pointed, x: 40, y: -61, turn: 72 },
  Slot { color: :red, shape: :pointed, x: 25, y: -14, turn: 144 },
  Slot { color: :red, shape: :pointed, x: -25, y: -14, turn: -144 },
  Slot { color: :red, shape: :pointed, x: -40, y: -61, turn: -72 },
]

const sailboat: List<Slot> = [
  Slot { color: :blue, shape: :square, x: 0, y: 96, turn: 45 },
  Slot { color: :blue, shape: :round, x: -50, y: 88 },
  Slot { color: :blue, shape: :round, x: 50, y: 88 },
  Slot { color: :red, shape: :square, x: 0, y: 46 },
  Slot { color: :red, shape: :square, x: -42, y: 41, turn: 12 },
  Slot { color: :red, shape: :square, x: 42, y: 41, turn: -12 },
  Slot { color: :red, shape: :long, x: 0, y: -2 },
  Slot { color: :red, shape: :long, x: 0, y: -54 },
  Slot { color: :white, shape: :pointed, x: -32, y: -10, turn: 12 },
  Slot { color: :white, shape: :pointed, x: 32, y: -20, turn: -12 },
  Slot { color: :red, shape: :pointed, x: 20, y: -96, turn: 90 },
  Slot { color: :gold, shape: :round, x: -70, y: -68 },
]

const dragonfly: List<Slot> = [
  Slot { color: :blue, shape: :square, x: 0, y: -48 },
  Slot { color: :green, shape: :round, x: -21, y: -92 },
  Slot { color: :green, shape: :round, x: 21, y: -92 },
  Slot { color: :green, shape: :round, x: 0, y: -6 },
  Slot { color: :blue, shape: :long, x: 0, y: 42 },
  Slot { color: :blue, shape: :long, x: 0, y: 94 },
  Slot { color: :white, shape: :long, x: -48, y: -44, turn: -86 },
  Slot { color: :white, shape: :long, x: 48, y: -44, turn: 86 },
  Slot { color: :white, shape: :pointed, x: -94, y: -47, turn: -86 },
  Slot { color: :white, shape: :pointed, x: 94, y: -47, turn: 86 },
  Slot { color: :white, shape: :pointed, x: -45, y: 2, turn: -108 },
  Slot { color: :white, shape: :pointed, x: 45, y: 2, turn: 108 },
]
