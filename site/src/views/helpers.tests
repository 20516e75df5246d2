// What the page tests share.
import test_tabs { BrowserTab, css, open_tab }

pub fn show_period(tab: BrowserTab, words: Str) {
  tab.click(css("#periods [role=tab]", showing: words))
}

// The numbers on the heads at some desks, where an empty desk gives nothing.
pub fn levels(tab: BrowserTab, desks: [Int]) -> List<Text> {
  desks.flat_map(desk => tab.texts(css("[data-desk='{desk}'] .level")))
}
