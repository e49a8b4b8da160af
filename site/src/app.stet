import widgets/toasts
import widgets/tooltips
import ./session
import ./views/counter { Counter }
import ./views/neighborhood { Neighborhood }
import ./views/notebook { Notebook }
import ./views/plaque { Plaque }
import ./views/shelf { Shelf }
import ./views/window { WindowView }
import ./words

view Page() {
  <main>
    <header>
      <h1>"Trading With a Magpie"</h1>
      <p class="date">"Day {session.now.day}, {words.time_of_day(session.now).name}"</p>
    </header>
    <div class="outside">
      <WindowView/>
      <Shelf/>
      <Neighborhood/>
    </div>
    <div class="inside">
      <Counter/>
      <Plaque/>
    </div>
    <Notebook/>
    <toasts.ToastList/>
    <tooltips.Tooltips/>
  </main>
}
