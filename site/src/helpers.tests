import test_tabs { BrowserTab, css, role }

pub fn add_bird(tab: BrowserTab, name: Str) {
  tab.type("Add a bird", name)
  tab.click(role(:option, name))
}

pub fn chosen_birds(tab: BrowserTab) -> List<Text> { tab.texts(css(".chosen-birds li")) }

pub fn pair_key(tab: BrowserTab) -> List<Text> { tab.texts(css(".paper .pair-key text")) }

pub fn callouts(tab: BrowserTab) -> Text {
  tab.texts(css(".paper .block-silhouettes svg:not(:first-child) text")).join(" | ")
}

pub fn title(tab: BrowserTab) -> Text { tab.texts(css(".paper > header text")).join("") }
