import test_tabs { BrowserTab, css }

// The names of the keys that are down, from the lowest up.
pub fn keys_down(tab: BrowserTab) -> List<Text> { tab.texts(css(".key[data-verdict] .cap")) }
