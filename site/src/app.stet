import widgets/tooltips
import ./views/window { WindowView }

view Page() {
  <main>
    <h1>"Trading With a Magpie"</h1>
    <WindowView/>
    <tooltips.Tooltips/>
  </main>
}
