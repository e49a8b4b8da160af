import ../rules/scatter { scatter }
import ./chimes

test "each trinket's spot is in the picture, and too far from any other to hide its gap" {
  var taken = List<Point>()
  for id, trinket in scatter(:poppy, 1) {
    here = spot(id, trinket.site)
    expect 0 < here.x < width and 0 < here.y < height

    // A trinket in its spot is drawn about 29 units across.
    expect taken.all(other => max((here.x - other.x).abs(), (here.y - other.y).abs()) >= 29)
    taken.push(here)
  }
}

// Of a lane's 36 trinkets, the neighbors own 9 and the mosaic takes 12.
const most_junk = 15

test "even with all the junk in it, a chime covers no spot and no other chime" {
  var taken = List<Point>()
  for id, trinket in scatter(:poppy, 1) { taken.push(spot(id, trinket.site)) }
  for neighbor in Neighbor.all {
    (bar, _) = chime(neighbor)
    hooks = List.filled_by(most_junk, position => {
      Point { x: bar.x + chimes.hook(position).x, y: bar.y + chimes.hook(position).y }
    })

    // A trinket in a chime is drawn about 19 units across.
    for here in hooks {
      expect taken.all(other => max((here.x - other.x).abs(), (here.y - other.y).abs()) >= 24)
    }

    taken.extend(hooks)
  }
}
