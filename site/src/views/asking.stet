// The part of a neighbor's card where you ask for a favor.
import widgets/dialog
import ../art/trinket_art { Thumbnail }
import ../clicks
import ../rules/favors
import ../rules/lane { Neighbor }
import ../session
import ../story
import ../words

pub view Terms(neighbor: Neighbor) {
  <p class="price">"A favor costs {words.junk(favors.price(session.now, neighbor))}."</p>
  if session.now.is_won() { return }
  match favors.refusal(session.now, neighbor) {
    none => <Pieces neighbor={neighbor}/>
    some(:not_night) => {}
    some(reason) => <p class="excuse">{story.excuse(session.now, neighbor, reason)}</p>
  }
}

view Pieces(neighbor: Neighbor) {
  var chosen: Size? = none

  <ul class="pieces" aria-label="What {neighbor.title} could fetch">
    for id in favors.pieces(session.now, neighbor) {
      trinket = session.now.goods.trinkets[id]
      <li>
        <button
          id="favor-{id}"
          aria-label="Ask {neighbor.title} for the {trinket.title()} from {trinket.site.title}"
          on.click={@chosen = id}
        >
          <Thumbnail trinket={trinket}/>
          <span>
            {words.capitalized(trinket.title())}<small>"from {trinket.site.title}"</small>
          </span>
        </button>
      </li>
    }
  </ul>
  if @chosen is some(piece) and session.now.allows(:ask_favor(piece)) {
    <Agreement neighbor={neighbor} piece={piece} on.close={@chosen = none}/>
  }
}

view Agreement(neighbor: Neighbor, piece: Size, on.close) {
  live trinket = session.now.goods.trinkets[piece]
  live payment = favors.payment(session.now, neighbor)

  fn agree(event: PointerEvent) {
    // The second half of the double click that opened this would agree to what you hadn't seen.
    if clicks.is_repeat(event) { return }
    session.play(:ask_favor(piece))
    on.close()
    Window.focus("shelved-{piece}")
  }

  <dialog.Dialog aria-label="Ask a favor" on.close={on.close()}>
    <div class="stack">
      <h2 tabindex="-1" autofocus>"Ask {neighbor.title} for the {@trinket.title()}?"</h2>
      <p>
        "It would come to your shelf from {@trinket.site.title}, as tonight’s one favor. "
        "These {words.junk(@payment.size)} would hang in {neighbor.title}’s wind chime for good:"
      </p>
      <ul class="payment">
        for id in @payment {
          scrap = session.now.goods.trinkets[id]
          <li><Thumbnail trinket={scrap}/>{words.capitalized(scrap.title())}</li>
        }
      </ul>
      <div class="row">
        <button class="primary" on.click={agree(event)}>"Make the swap"</button>
        <button on.click={on.close()}>"Keep my junk"</button>
      </div>
    </div>
  </dialog.Dialog>
}
