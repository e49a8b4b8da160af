import extra/zoomable { Zoomable }
import widgets/toasts
import widgets/tooltips
import ./keys
import ./session
import ./views/counter { Counter }
import ./views/help { Help }
import ./views/neighborhood { Neighborhood }
import ./views/new_game { NewGame }
import ./views/notebook { Notebook }
import ./views/plaque { Plaque }
import ./views/prizes { Standings }
import ./views/shelf { Shelf }
import ./views/window { WindowView }
import ./words

view Page() {
  var is_choosing = false
  var is_reading_help = false

  <main on.keydown={keys.press(event)}>
    <header>
      <h1>"Trading With a Magpie"</h1>
      <p class="date">"Day {session.now.day}, {words.time_of_day(session.now).name}"</p>
      <Standings/>
      <div class="menu">
        <button class="ghost" on.click={@is_reading_help = true}>"How to play"</button>
        <button class="ghost" on.click={@is_choosing = true}>"New mosaic"</button>
      </div>
    </header>
    <div class="outside">
      <div class="window">
        <Zoomable label="The view from your window" most={3.0}><WindowView/></Zoomable>
      </div>
      <Shelf/>
      <Neighborhood/>
    </div>
    <div class="inside">
      <Counter on.restart={@is_choosing = true}/>
      <Plaque/>
    </div>
    <Notebook/>
    if @is_choosing { <NewGame on.close={@is_choosing = false}/> }
    if @is_reading_help { <Help on.close={@is_reading_help = false}/> }
    <toasts.ToastList/>
    <tooltips.Tooltips/>
  </main>
}
