// Where things are in the view from the window.
import ../rules/lane { Neighbor, Site }
import ../rules/scatter { spots_per_site }
import ../rules/trinkets { Place }

pub const width = 1000
pub const height = 660

pub data Point { x: Int, y: Int }

// The nest is straight above her perch, so she faces the same way whichever she sets off from.
pub const perch = Point { x: 660, y: 618 }
pub const nest = Point { x: 660, y: 82 }

// Each site's first three spots are for the things that its neighbor owns, if it has one.
table spots(site: Site) -> [(Int, Int); spots_per_site] {
  :wall  => [(420, 511), (80, 511), (148, 511), (216, 511), (284, 511), (352, 511)]
  :porch => [(180, 414), (118, 362), (242, 362), (72, 426), (124, 434), (262, 430)]
  :cafe  => [(412, 396), (582, 396), (522, 426), (352, 432), (468, 434), (644, 424)]
  :shed  => [(768, 358), (884, 388), (938, 360), (724, 428), (792, 432), (852, 436)]
  :pond  => [(196, 204), (240, 174), (308, 166), (378, 172), (428, 202), (338, 246)]
  :kiln  => [(756, 172), (784, 204), (832, 196), (876, 210), (922, 198), (944, 162)]
}

pub fn spot(id: Size, site: Site) -> Point {
  (x, y) = spots(site)[id % spots_per_site]
  Point { x, y }
}

// The middle of the bar of each neighbor's wind chime, and how far to its right the house is.
pub table chime(neighbor: Neighbor) -> (Point, Int) {
  :okafor => (Point { x: 314, y: 314 }, -28)
  :luis   => (Point { x: 634, y: 284 }, -30)
  :bell   => (Point { x: 714, y: 304 }, 76)
}

// Where she has to fly to fetch this trinket.
pub fn destination(id: Size, site: Site, place: Place) -> Point {
  if place is :nest(_) { nest } else { spot(id, site) }
}

pub fn Point.translation(self) -> Text { "translate({@x} {@y})" }
