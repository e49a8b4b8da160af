// A mosaic on its round plaque. As each piece is set, the plaster around it gets its color.
import math { tau }
import ../rules/mosaic { Pattern, Slot }
import ../rules/trinkets { Trinket }
import ./trinket_art { Blank, Drawing }

const ring_count = 11
const ring_width = 13.0

// One of the little squares of plaster that lie in rings behind the pieces.
data Tessera { ring: Int, x: F64, y: F64, degrees: F64, shade: Int }

const tesserae: List<Tessera> = lay_rings()

fn lay_rings() -> List<Tessera> {
  var laid = List<Tessera>()
  for ring in 0..=ring_count {
    (count, radius) = (max(1, ring * 6), F64(ring) * ring_width)
    for i in 0..count {
      turn = F64(i) / F64(count) + F64(ring) * 0.07
      (x, y) = (radius * (turn * tau).cos(), radius * (turn * tau).sin())
      shade = (i * i * 3 + i + ring * 5) % 7
      laid.push(Tessera { ring, x, y, degrees: turn * 360.0 + F64(shade * 2 - 6), shade })
    }
  }

  laid
}

fn Tessera.nearest_slot(self, slots: [Slot]) -> Size {
  distances = slots.map(slot => (F64(slot.x) - @x).hypot(F64(slot.y) - @y))
  distances.find_where(distance => distance == distances.min()) else panic("a pattern has slots")
}

// The hues of the backdrop's upper part, its lower part and the rim.
table hues(pattern: Pattern) -> (Int, Int, Int) {
  :poppy     => (196, 42, 16)
  :sailboat  => (28, 190, 215)
  :dragonfly => (335, 165, 265)
}

// `pieces` has what's in each of the pattern's slots.
pub view Picture(pattern: Pattern, pieces: [Trinket?]) {
  <svg class="picture" viewBox="-158 -158 316 316" aria-hidden="true">
    <circle r="155" fill="#d9cfba" stroke="#8a6542" stroke-width="6"/>
    <Plaster pattern={pattern} pieces={pieces}/>
    for index, slot in pattern.slots() key index { <Setting slot={slot} piece={pieces[index]}/> }
  </svg>
}

view Plaster(pattern: Pattern, pieces: [Trinket?]) {
  (upper, lower, rim) = hues(pattern)

  for i, tessera in tesserae key i {
    is_rim = tessera.ring == ring_count
    hue = if is_rim { rim } else if tessera.y > 58.0 { lower } else { upper }
    lightness = tessera.shade * 2 + if is_rim { 44 } else { 70 }
    <rect
      class="tessera"
      class.bare={pieces[tessera.nearest_slot(pattern.slots())] is none}
      x="-5.6"
      y="-5.8"
      width="11.2"
      height="11.6"
      rx="1.6"
      transform="translate({tessera.x} {tessera.y}) rotate({tessera.degrees})"
      fill="hsl({hue + tessera.shade} 60% {lightness}%)"
    />
  }
}

view Setting(slot: Slot, piece: Trinket?) {
  <g transform="translate({slot.x} {slot.y}) rotate({slot.turn}) scale(2.1)">
    if piece is some(trinket) {
      <g class="piece"><Drawing trinket={trinket}/></g>
    } else {
      <Blank color={slot.color} shape={slot.shape}/>
    }
  </g>
}
