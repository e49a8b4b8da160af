// Steps and questions that the page tests share.
import test_tabs { BrowserTab, css, wait }

pub fn heading(tab: BrowserTab) -> Text { tab.texts(css(".story h2")).join("") }
pub fn body(tab: BrowserTab) -> Text { tab.texts(css(".story p")).join("") }
pub fn pantry(tab: BrowserTab) -> List<Text> { tab.texts(css(".jar small")) }

pub fn serve(tab: BrowserTab, peanuts: Int, cheese: Int = 0) {
  for _ in 0..peanuts { tab.click("Add peanut") }
  for _ in 0..cheese { tab.click("Add cheese") }
}

pub fn pay(tab: BrowserTab, peanuts: Int, cheese: Int = 0) {
  serve(tab, peanuts, cheese: cheese)
  tab.click("Offer {peanuts + 3 * cheese}")
}

pub fn await_visit(tab: BrowserTab, button: Str = "Watch where she goes") {
  tab.click(button)
  wait(2500ms)
}
