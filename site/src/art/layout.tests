import ../rules/scatter { scatter }

test "each trinket's spot is in the picture, and too far from any other to hide its gap" {
  var taken = List<Point>()
  for id, trinket in scatter(:poppy, 1) {
    here = spot(id, trinket.site)
    expect 0 < here.x < width and 0 < here.y < height

    // A trinket in its spot is drawn about 29 units across.
    expect taken.all(other => max((here.x - other.x).abs(), (here.y - other.y).abs()) >= 29)
    taken.push(here)
  }
}
