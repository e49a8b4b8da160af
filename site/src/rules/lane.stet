// Rowan Lane: who lives there, and how hard each part of it is to reach from the sill.
import json { Json }
import ./errands { Effort }

pub table Neighbor | title: Str {
  okafor           | "Mrs. Okafor"
  luis             | "Luis"
  bell             | "Mr. Bell"
}

pub table Site | title: Str            | effort: Effort {
  wall         | "the garden wall"     | 20
  porch        | "Mrs. Okafor’s porch" | 30
  cafe         | "Luis’s café"         | 40
  shed         | "Mr. Bell’s shed"     | 50
  pond         | "the duck pond"       | 70
  kiln         | "the old kiln"        | 90
}

pub const nest_effort: Effort = 100

pub Neighbor is Json
pub Site is Json
