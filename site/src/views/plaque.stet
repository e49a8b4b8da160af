// Your mosaic, and the pieces that it still needs.
import ../art/mosaic_art { Picture }
import ../art/trinket_art { Blank }
import ../rules/looks { Color, Shape }
import ../session

pub view Plaque() {
  live slot_count = session.now.pattern.slots().size

  <section class="plaque sheet" aria-label="Your mosaic">
    <Mosaic/>
    <div>
      <h2>"The {session.now.pattern.name}"</h2>
      <p class="progress muted">"{session.now.pieces_set()} of {@slot_count} pieces"</p>
      <Needs/>
      if session.now.pieces_set() == @slot_count and not session.now.is_won() {
        <p>"Now get the neighbors their things back."</p>
      }
    </div>
  </section>
}

pub view Mosaic() {
  live pieces = List.filled_by(session.now.pattern.slots().size, slot => {
    session.now.goods.places.find(:mosaic(slot)).map(id => session.now.goods.trinkets[id])
  })

  <Picture pattern={session.now.pattern} pieces={@pieces}/>
}

fn count_needs() -> Map<(Color, Shape), Int> {
  var needs = Map<(Color, Shape), Int>()
  for index, slot in session.now.pattern.slots() {
    if not session.now.goods.places.has(:mosaic(index)) {
      needs.get_or_insert((slot.color, slot.shape), 0) += 1
    }
  }

  needs
}

view Needs() {
  <ul class="needs" aria-label="Still needed">
    for need, count in count_needs() {
      (color, shape) = need
      <li>
        <svg class="thumbnail" viewBox="-14 -14 28 28" aria-hidden="true">
          <Blank color={color} shape={shape}/>
        </svg>
        "{count} {color.name}, {shape.name}"
      </li>
    }
  </ul>
}
