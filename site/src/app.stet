import extra/zoomable { Zoomable }
import widgets/toasts
import widgets/tooltips
import ./keys
import ./news
import ./rules/game { Game }
import ./session
import ./views/counter { Counter }
import ./views/help { Help }
import ./views/neighborhood { Neighborhood }
import ./views/new_game { NewGame }
import ./views/notebook { Notebook }
import ./views/plaque { Plaque }
import ./views/prizes { Standings }
import ./views/shelf { Shelf }
import ./views/window { WindowView }
import ./words

// The page changes the saved game only by a move, or by starting a new game from its dialog.
claim never uses Storage.set except [session.save_move, session.save_new_game]
claim never uses session.save_new_game except [NewGame]

// Each write follows a move, or the making of a new game. A proof can't see how the slot turns a
// game into text, so it's only tested that what's written is the game that resulted.
claim before Storage.set(_, _, _) { Game.play returned _ or Game.new returned _ }
claim before Storage.set_if_unchanged(_, _, _, _) { Game.play returned _ or Game.new returned _ }

// A stalled tab would save over newer play. So whatever saves has first waited for other tabs'
// news, or found that it has just had it.
claim before Storage.set(_, _, _) { news.catch_up returned _ or news.is_recent returned true }

claim before Storage.set_if_unchanged(_, _, _, _) {
  news.catch_up returned _ or news.is_recent returned true
}

view Page() {
  var is_choosing = false
  var is_reading_help = false

  <main on.keydown={keys.press(event)}>
    <header>
      <h1>"Trading With a Magpie"</h1>
      <p class="date">"Day {session.now.day}, {words.time_of_day(session.now).name}"</p>
      <Standings/>
      <div class="menu">
        <button class="ghost" on.click={@is_reading_help = true}>"How to play"</button>
        <button class="ghost" on.click={@is_choosing = true}>"New mosaic"</button>
      </div>
    </header>
    <div class="outside">
      <div class="window">
        <Zoomable label="The view from your window" most={3.0}><WindowView/></Zoomable>
      </div>
      <Shelf/>
      <Neighborhood/>
    </div>
    <div class="inside">
      <Counter on.restart={@is_choosing = true}/>
      <Plaque/>
    </div>
    <Notebook/>
    if @is_choosing { <NewGame on.close={@is_choosing = false}/> }
    if @is_reading_help { <Help on.close={@is_reading_help = false}/> }
    <toasts.ToastList/>
    <tooltips.Tooltips/>
  </main>
}
