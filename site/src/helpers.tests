import json
import test_tabs { BrowserTab, TestFile, becomes_true, css, open_tab, role }
import ./layout/formats { Format }
import ./layout/sheet { Sheet }
import ./rules/guide { Guide }
import ./rules/plate { Block, Plate }
import ./samples/sample_birds
import ./samples/sample_guide { first_guide }

pub fn add_bird(tab: BrowserTab, name: Str) {
  tab.type("Add a bird", name)
  tab.click(role(:option, name))
}

pub fn chosen_birds(tab: BrowserTab) -> List<Text> { tab.texts(css(".chosen-birds li")) }

pub fn pair_key(tab: BrowserTab) -> List<Text> { tab.texts(css(".paper .pair-key text")) }

pub fn callouts(tab: BrowserTab) -> Text {
  tab.texts(css(".paper .block-silhouettes svg:not(:first-child) text")).join(" | ")
}

pub fn title(tab: BrowserTab) -> Text { tab.texts(css(".paper > header text")).join("") }

pub fn exported(tab: BrowserTab, choice: Str) -> TestFile {
  tab.click("Export")
  tab.click(choice)
  expect becomes_true(30s, () => not tab.downloads().is_empty())
  tab.downloads()[0]
}

pub fn restore_from(tab: BrowserTab, contents: [u8]) {
  tab.add_file("backup.json", "application/json", contents)
  tab.click("Backup")
  tab.type(css("input[type=file]"), "backup.json")
}

// It has every block and as many birds as fit, and its last pair is unresolved.
pub fn full_plate() -> Plate {
  names = [
    "Cooper's Hawk", "Willet", "Least Tern", "Snowy Egret", "Alder Flycatcher", "Willow Flycatcher",
  ]
  Plate {
    id: 1,
    title: "A Day Out",
    bird_ids: names.map(name => sample_birds.named(name).id),
    blocks: Block.all,
    note: "Come at low tide, and keep the sun behind you. ".repeat(4),
  }
}

pub fn open_plate(shown: Plate) -> BrowserTab {
  tab = open_tab("/")
  tab.store(:unsent, "guide", json.encode(Guide { ..first_guide, plates: [shown] }))
  tab
}

pub fn sheet_for(shown: Plate, format: Format) -> Sheet {
  sheet.lay_out(shown, first_guide.study(shown), format)
}
