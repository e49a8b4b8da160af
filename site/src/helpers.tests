// Steps and questions that the page tests share.
import test_tabs { BrowserTab, css }

pub fn heading(tab: BrowserTab) -> Text { tab.texts(css(".story h2")).join("") }
pub fn body(tab: BrowserTab) -> Text { tab.texts(css(".story p")).join("") }
pub fn pantry(tab: BrowserTab) -> List<Text> { tab.texts(css(".jar small")) }
