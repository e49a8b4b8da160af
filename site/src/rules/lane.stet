// Rowan Lane: who lives there, and how hard each part of it is to reach from the sill.
import json { Json }
import ./errands { Effort }

pub table Neighbor | title: Str {
  okafor           | "Mrs. Okafor"
  luis             | "Luis"
  bell             | "Mr. Bell"
}

pub table Site | title: Str            | effort: Effort {
  wall         | "the garden wall"     | 10
  porch        | "Mrs. Okafor’s porch" | 20
  cafe         | "Luis’s café"         | 30
  shed         | "Mr. Bell’s shed"     | 30
  pond         | "the duck pond"       | 40
  kiln         | "the old kiln"        | 50
}

pub const nest_effort: Effort = 60

pub Neighbor is Json
pub Site is Json
