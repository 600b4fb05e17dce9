import test_tabs { BrowserTab, css }

pub fn slice_counts(tab: BrowserTab) -> List<Text> { tab.texts(css(".knife b")) }

// The letters of the forks that are drawn down, such as "AS".
pub fn forks_down(tab: BrowserTab) -> Text { tab.texts(css(".keycap.down text")).join("") }
