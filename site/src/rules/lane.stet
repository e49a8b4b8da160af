// Rowan Lane: who lives there, and how hard each part of it is to reach from the sill.
import json { Json }
import ./errands { Effort }

pub table Neighbor | title: Str {
  okafor           | "Mrs. Okafor"
  luis             | "Luis"
  bell             | "Mr. Bell"
}

// The fetcher is the neighbor who'll go there for you as a favor, and whose chime gets anything
// from there that the magpie gives up on.
pub table Site | title: Str            | effort: Effort | fetcher: Neighbor {
  wall         | "the garden wall"     | 10             | :okafor
  porch        | "Mrs. Okafor’s porch" | 20             | :okafor
  cafe         | "Luis’s café"         | 30             | :luis
  shed         | "Mr. Bell’s shed"     | 30             | :bell
  pond         | "the duck pond"       | 40             | :luis
  kiln         | "the old kiln"        | 50             | :bell
}

pub const nest_effort: Effort = 60

pub Neighbor is Json
pub Site is Json
