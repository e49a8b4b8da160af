test "every lane starts with the blue tile, and has six things at each site" (
  pattern: Pattern,
  seed: Int,
) {
  scattered = scatter(pattern, seed)
  expect scattered[0].title() == "blue tile"
  expect scattered.map(trinket => trinket.site) == Site.all.flat_map(site => List.filled(6, site))
}

test "every lane has enough unowned pieces to finish its mosaic" (pattern: Pattern, seed: Int) {
  scattered = scatter(pattern, seed)
  for slot in pattern.slots() {
    alike = pattern.slots().count(other => other.color == slot.color and other.shape == slot.shape)
    expect scattered.count(trinket => slot.takes(trinket)) >= alike
  }
}

test "there's just one of each thing that a neighbor owns" (pattern: Pattern, seed: Int) {
  owned = scatter(pattern, seed).map(trinket => trinket.kind).filter(kind => kind.owner is not none)
  expect owned == Kind.all.filter(kind => kind.owner is not none)
}
