// What you've traded for, and haven't yet set or given back.
import ../art/trinket_art { Thumbnail }
import ../choices
import ../clicks
import ../session
import ../words

pub view Shelf() {
  live kept = session.now.goods.at(:shelf)

  <section class="shelf" tabindex="-1">
    <h2>"Your shelf"</h2>
    if @kept.is_empty() {
      <p class="muted">"Empty. What you trade for ends up here."</p>
    }
    for id in @kept { <Item id={id}/> }
  </section>
}

view Item(id: Size) {
  trinket = session.now.goods.trinkets[id]
  name = words.capitalized(trinket.title())

  if choices.use_for(session.now, id) is some(choice) {
    // The next thing on the shelf slides into this one's place, so a double click would use both.
    <button
      id="shelved-{id}"
      class="item"
      aria-label="{name}: {choice.label}"
      data-tip="{name}: {choice.label}"
      on.click={if not clicks.is_repeat(event) { session.play(choice.move) }}
    >
      <Thumbnail trinket={trinket}/>
      if choice.move is :set_piece(_) { "Set it" } else { "Give it back" }
    </button>
  } else {
    <span class="item" role="img" aria-label={name} data-tip={name}>
      <Thumbnail trinket={trinket}/>
    </span>
  }
}
