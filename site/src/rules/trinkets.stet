// The things that a magpie can carry, and the places where they can be.
import json { Json }
import ./lane { Neighbor, Site }
import ./looks { Color, Look, Shape, Shine }

pub table Kind | noun: Str      | shape: Shape | shine: Shine | owner: Neighbor? {
  block        | "toy block"    | :square      | :dull        | none
  tile         | "tile"         | :square      | :glossy      | none
  foil         | "foil wrapper" | :square      | :sparkly     | none
  button       | "button"       | :round       | :dull        | none
  marble       | "marble"       | :round       | :glossy      | none
  bottle_cap   | "bottle cap"   | :round       | :sparkly     | none
  shard        | "pot shard"    | :pointed     | :dull        | none
  glass        | "glass chip"   | :pointed     | :glossy      | none
  crystal      | "crystal"      | :pointed     | :sparkly     | none
  crayon       | "crayon"       | :long        | :dull        | none
  bead         | "tube bead"    | :long        | :glossy      | none
  tinsel       | "tinsel twist" | :long        | :sparkly     | none
  door_key     | "door key"     | :long        | :sparkly     | :okafor
  earring      | "earring"      | :pointed     | :sparkly     | :okafor
  ring         | "ring"         | :round       | :sparkly     | :okafor
  teaspoon     | "teaspoon"     | :long        | :glossy      | :luis
  sugar_spoon  | "sugar spoon"  | :long        | :glossy      | :luis
  die          | "lucky die"    | :square      | :glossy      | :luis
  shed_key     | "shed key"     | :long        | :dull        | :bell
  watch        | "pocket watch" | :round       | :glossy      | :bell
  stamp        | "stamp"        | :square      | :dull        | :bell
}

// A trinket is known by its position in the game's list. `site` is where its own spot is.
pub data Trinket { kind: Kind, color: Color, site: Site }

// A trinket is with the magpie from when she picks it up until she trades it, takes it to her
// nest or gives up on it.
pub type Place = home | magpie | shelf | nest(since_day: Int) | mosaic(slot: Size) | chime(Neighbor)

pub Kind is Json
pub Trinket is Json
pub Place is Json

pub fn Trinket.look(self) -> Look {
  claim result.color == @color and result.shape == @kind.shape and result.shine == @kind.shine

  Look { color: @color, shape: @kind.shape, shine: @kind.shine }
}

pub fn Trinket.title(self) -> Text { "{@color.name} {@kind.noun}" }

pub fn Place.is_yours(self) -> Bool { self is :shelf | :mosaic(_) }

// The magpie never takes anything from these places.
pub fn Place.is_safe(self) -> Bool { self is :shelf | :mosaic(_) | :chime(_) }
