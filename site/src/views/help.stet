import widgets/dialog
import widgets/shortcuts
import ../keys
import ../rules/favors { base_price }
import ../rules/food { saucer_limit }
import ../rules/rosettes { fair_day, theft_allowance }

pub view Help(on.close) {
  <dialog.Dialog aria-label="How to play" on.close={on.close()}>
    <div class="stack">
      <h2 tabindex="-1" autofocus>"How to play"</h2>
      <p>
        <b>"Finish the mosaic with nobody missing anything. "</b>
        "For all three rosettes, do it by day {fair_day}, with {theft_allowance} thefts or fewer, "
        "and without losing a heart."
      </p>
      <p>
        <b>"Every price is a lesson. "</b>
        "The magpie runs three errands a day. Pay more than she expects, and she’ll look for more "
        "things of that color, shape and shine. Pay less, and she’ll lose interest. The saucer "
        "holds {saucer_limit} peanuts’ worth."
      </p>
      <p>
        <b>"She doesn’t know what stealing is. "</b>
        "Get the neighbors their things back before bed. They’ll watch them more closely after "
        "that, which makes each one more effort to steal."
      </p>
      <p>
        <b>"Junk buys favors. "</b>
        "Once a night, after any youngsters have gone, choose a piece on a neighbor’s card. They’ll "
        "fetch it for {base_price} pieces of junk, plus 1 for each theft from them, and hang the "
        "junk in their wind chime for good. Junk is whatever on your shelf is nobody’s and fits no "
        "empty slot. A neighbor helps only while missing nothing, and with at least one heart. The "
        "magpie learns nothing from it. Mrs. Okafor fetches from the wall and her porch, Luis from "
        "his café and the pond, and Mr. Bell from his shed and the kiln."
      </p>
      <p>
        <b>"She can take a hint. "</b>
        "What she doesn’t sell goes to her nest, and she may bring it back for any price. Wave her "
        "off then, and she gives up on it. The neighbor who fetches from its site hangs it in their "
        "wind chime for good, which doesn’t count as a favor or toward one. She never gives up on a "
        "neighbor’s thing, or on what an empty slot takes."
      </p>
      <shortcuts.Sheet commands={keys.commands}/>
      <button class="primary" on.click={on.close()}>"Back to the sill"</button>
    </div>
  </dialog.Dialog>
}
