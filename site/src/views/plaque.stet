// Your mosaic, and the pieces that it still needs.
import ../art/mosaic_art { Picture }
import ../art/trinket_art { Blank }
import ../rules/needs
import ../session

pub view Plaque() {
  live slot_count = session.now.pattern.slots().size

  <section class="plaque sheet" aria-label="Your mosaic">
    <Mosaic/>
    <div>
      <h2>"The {session.now.pattern.name}"</h2>
      <p class="progress muted">"{session.now.pieces_set()} of {@slot_count} pieces"</p>
      <Needs/>
      if session.now.pieces_set() == @slot_count and not session.now.is_won() {
        <p>"Now get the neighbors their things back."</p>
      }
    </div>
  </section>
}

pub view Mosaic() {
  live pieces = List.filled_by(session.now.pattern.slots().size, slot => {
    session.now.goods.places.find(:mosaic(slot)).map(id => session.now.goods.trinkets[id])
  })

  <Picture pattern={session.now.pattern} pieces={@pieces}/>
}

view Needs() {
  <ul class="needs" aria-label="Still needed">
    for sort in session.now.pattern.sorts() key (sort.color, sort.shape) {
      count = needs.gaps(session.now, sort)
      if count == 0 { continue }
      <li>
        <svg class="thumbnail" viewBox="-14 -14 28 28" aria-hidden="true">
          <Blank color={sort.color} shape={sort.shape}/>
        </svg>
        "{count} {sort.color.name}, {sort.shape.name}"
      </li>
    }
  </ul>
}
