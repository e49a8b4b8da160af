// The dialog in which you choose the next mosaic.
import widgets/dialog
import ../art/mosaic_art { Picture }
import ../rules/mosaic { Pattern }
import ../rules/trinkets { Trinket }
import ../session

pub view NewGame(on.close) {
  fn start(pattern: Pattern) {
    session.start(pattern)
    on.close()
  }

  <dialog.Dialog aria-label="New mosaic" on.close={on.close()}>
    <div class="stack">
      <h2>"Another summer, another magpie"</h2>
      <p>
        "Choose a picture, and the lane is scattered afresh. This replaces the game that you have now."
      </p>
      <div class="patterns">
        for pattern in Pattern.all {
          no_pieces: List<Trinket?> = List.filled(pattern.slots().size, none)
          <button on.click={start(pattern)}>
            <Picture pattern={pattern} pieces={no_pieces}/>
            "Make the {pattern.name}"
          </button>
        }
      </div>
      <button autofocus on.click={on.close()}>"Keep this game"</button>
    </div>
  </dialog.Dialog>
}
