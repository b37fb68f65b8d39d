// Pasting a memo into the Read screen, and reading it back.
import test_tabs { BrowserTab, css }
import server/scenarios { TestClient }

pub fn reading(reader: TestClient, memo: Str, source: Str) -> BrowserTab {
  tab = reader.open_tab("/")
  tab.paste("Memo", memo)
  choose(tab, source)
  tab
}

pub fn choose(tab: BrowserTab, source: Str) { tab.click(css(".sources button", text: source)) }

pub fn memo_in(tab: BrowserTab) -> Text { tab.texts(css(".memo-text")).join("") }

pub fn copy_of(tab: BrowserTab) -> Text? {
  tab.click("Copy")
  tab.copied()
}

// The headings of the notes beside the memo, each with its count.
pub fn headings(tab: BrowserTab) -> List<Text> { tab.texts(css(".margin h2")) }
