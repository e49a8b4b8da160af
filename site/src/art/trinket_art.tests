// Selectors by which a page test can tell one trinket's drawing from another's.

pub fn drawing_of(trinket: Trinket) -> Text {
  ".trinket.tint-{trinket.color.name} > .body[d='{outline(trinket.kind)}']"
}

pub fn gap_of(trinket: Trinket) -> Text { ".gap[d='{outline(trinket.kind)}']" }
