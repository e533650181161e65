import json
import test_tabs { BrowserTab, TestFile, becomes_true, css, open_tab, role }
import ./layout/formats { Format }
import ./layout/sheet { Sheet }
import ./layout/strips { Strip }
import ./rules/bird { Bird, BirdId }
import ./rules/entry { Entry }
import ./rules/guide { Guide }
import ./rules/plate { Block, Plate }
import ./rules/plumage { main_id }
import ./rules/species { OtherPlumage, Species }
import ./rules/values { Range }
import ./samples/sample_birds
import ./samples/sample_guide { first_guide }

pub fn open_sample(plate_title: Str) -> BrowserTab {
  tab = open_tab("/")
  tab.type("Open a plate", plate_title)
  tab
}

pub fn add_bird(tab: BrowserTab, name: Str) {
  tab.type("Add a bird", name)
  tab.click(role(:option, name))
}

pub fn chosen_birds(tab: BrowserTab) -> List<Text> { tab.texts(css(".chosen-birds .name")) }

pub fn pair_key(tab: BrowserTab) -> List<Text> { tab.texts(css(".paper .pair-key text")) }

pub fn callouts(tab: BrowserTab) -> Text {
  tab.texts(css(".paper .block-silhouettes svg:not(:first-child) text")).join(" | ")
}

pub fn title(tab: BrowserTab) -> Text { tab.texts(css(".paper > header text")).join("") }

pub fn exported(tab: BrowserTab, choice: Str) -> TestFile {
  earlier = tab.downloads().size
  tab.click("Export")
  tab.click(choice)
  expect becomes_true(30s, () => tab.downloads().size > earlier)
  tab.downloads()[earlier]
}

// Each line of text in an SVG file, with its escapes left in.
pub fn lines_in(svg: Str) -> List<Text> {
  svg.split_text("<tspan").list()[1..].map(span => "{(span.cut('>').1 else "").cut('<').0}")
}

pub fn restore_from(tab: BrowserTab, contents: [u8]) {
  tab.add_file("backup.json", "application/json", contents)
  tab.click("Backup")
  tab.type(css("input[type=file]"), "backup.json")
}

// Saves a backup, and returns a tab of another browser in which that has been restored.
pub fn restored_elsewhere(tab: BrowserTab) -> BrowserTab {
  tab.click("Backup")
  tab.click("Save a backup")
  other = open_tab("/", browser: "phone")
  restore_from(other, tab.downloads()[0].body)
  other.click("Replace")
  other
}

pub fn wholes(species_ids: [Int]) -> List<BirdId> { species_ids.map(species => BirdId { species }) }

// It has every block and as many birds as fit, and its last pair is unresolved.
pub fn full_plate() -> Plate {
  names = [
    "Cooper's Hawk", "Willet", "Least Tern", "Snowy Egret", "Alder Flycatcher", "Willow Flycatcher",
  ]
  Plate {
    id: 1,
    title: "A Day Out",
    bird_ids: names.map(name => sample_birds.named(name).whole().id),
    blocks: Block.all,
    note: "Come at low tide, and keep the sun behind you. ".repeat(4),
  }
}

pub fn open_plate(shown: Plate) -> BrowserTab {
  open_guide(Guide { ..first_guide, plates: [shown] })
}

pub fn sheet_for(shown: Plate, format: Format) -> Sheet {
  sheet.lay_out(shown, first_guide.study(shown), format)
}

// The text of each label, with its lines joined.
pub fn labels_in(drawn: [Strip]) -> List<Text> {
  items = drawn.flat_map(strip => strip.items)
  items.filter_map(item => if item is :label(label) { label.lines.join(" ") } else { none })
}

// The tests of plumages start from a Teal and a Garganey.
fn duck(id: Int, name: Str, crown: Str, length: Range) -> Species {
  var bird = Species { id, name, build: :duck }
  bird.recorded["crown_color"] = :words([crown])
  bird.recorded["bill_color"] = :words(["black"])
  bird.recorded["length"] = :range(length)
  bird
}

pub fn ducks() -> Guide {
  var female = OtherPlumage { id: 1, name: "female" }
  female.own["crown_color"] = :words(["brown"])
  female.own["length"] = :range(Range { low: 300, high: 330 })
  male = duck(1, "Teal", "rufous", Range { low: 340, high: 380 })
  Guide {
    species: [
      Species { ..male, main_name: "male", other_plumages: [female] },
      duck(2, "Garganey", "brown", Range { low: 370, high: 410 }),
    ],
    plates: [
      Plate { id: 1, title: "Ducks", bird_ids: wholes([1, 2]), blocks: [:silhouettes, :seasons] },
    ],
    own_traits: [],
    last_id: 2,
  }
}

// The Teal has as many plumages as it can, and its plate has every block.
pub fn six_plumages() -> Guide {
  var book = ducks()
  book.species[0].recorded["wingspan"] = :range(Range { low: 530, high: 590 })
  for at, name in ["juvenile", "eclipse male", "chick", "first-winter female, worn"] {
    book.species[0].other_plumages.push(OtherPlumage { id: at + 2, name })
  }

  book.plates[0] = Plate { id: 1, title: "Teal", bird_ids: wholes([1]), blocks: Block.all }
  book
}

pub fn open_guide(book: Guide) -> BrowserTab {
  tab = open_tab("/")
  tab.store(:unsent, "guide", json.encode(book))
  tab
}

pub const unresolved = "Unresolved: no trait shown here separates them"

// The key's verdict on each pair, without the birds' names.
pub fn verdicts(tab: BrowserTab) -> List<Text> {
  pair_key(tab)[1..].chunks(2).map(entry => entry[1])
}

pub fn edit_species(tab: BrowserTab, bird: Str, make_change: fn()) {
  tab.click("Edit {bird}")
  make_change()
  tab.click("Save species")
  expect not tab.is_visible("Save species")
}

pub fn words_field(label: Str) -> Text { css("input[aria-label='{label}']") }

// Replaces a field's words with one, and doesn't press Enter.
pub fn replace_word(tab: BrowserTab, label: Str, from: Str?, to: Str) {
  if from is some(word) { tab.click("Remove: {word}") }
  tab.type(words_field(label), to)
}

pub fn set_source(tab: BrowserTab, plumage: Str, label: Str, source: Str) {
  tab.click(role(:tab, plumage))
  tab.type("{label} in this plumage", source)
}

pub fn add_plumage(tab: BrowserTab, name: Str) {
  tab.click("Add plumage")
  tab.type("Plumage name", name)
}

pub fn add_trait(tab: BrowserTab, label: Str, unit: Str = "") {
  tab.click(role(:tab, "Traits"))
  tab.type("Trait", label)
  tab.type("Unit, if it's a measurement", unit)
  tab.click("Add trait")
  tab.click(role(:tab, "Plates"))
}

// Alder and Willow Flycatcher, alone on their plate. No built-in trait tells them apart, so the
// tests of own traits start from here.
pub fn open_flycatchers() -> BrowserTab {
  tab = open_sample("Confusing Flycatchers")
  tab.click("Take off Eastern Phoebe")
  tab
}

// This doesn't press Enter, since many people won't.
pub fn record(tab: BrowserTab, flycatcher: Str, field: Str, typed: Str) {
  edit_species(tab, "{flycatcher} Flycatcher", () => tab.type(field, typed))
}

// Adds a trait, and gives each of the two flycatchers a value of it.
pub fn record_trait(tab: BrowserTab, label: Str, alder: Str, willow: Str, unit: Str = "") {
  add_trait(tab, label, unit: unit)
  field = if unit.is_empty() { words_field(label) } else { "{label} ({unit})" }
  record(tab, "Alder", field, alder)
  record(tab, "Willow", field, willow)
}

pub fn with_songs(alder: Str, willow: Str) -> BrowserTab {
  tab = open_flycatchers()
  record_trait(tab, "Song", alder, willow)
  tab
}

// A bird whose song, the trait "own-1", has been typed as the form would take it.
pub fn singing(typed: Text) -> Bird {
  var entry = Entry(Species { id: 1, name: "Wren" })
  entry.set_words("own-1", [typed], main_id)
  entry.bird.whole()
}
