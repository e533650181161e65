import json
import test_tabs { BrowserTab, css, open_tab, role }
import ../helpers {
  add_bird, add_trait, ducks, edit_species, exported, open_flycatchers, open_guide, record,
  record_trait, restored_elsewhere, unresolved, verdicts, with_songs, words_field,
}
import ../rules/guide { Guide, unsaved_id }
import ../rules/species { Species }
import ../rules/wording { tidy_words }

with test_tabs

test "a song resolves a pair once both are recorded and differ by more than capitals" {
  set_time_limit(120s)
  tab = open_flycatchers()
  add_trait(tab, "Song")
  record(tab, "Alder", words_field("Song"), "fee-bee-o")
  expect verdicts(tab) == [unresolved]
  record(tab, "Willow", words_field("Song"), "Fee-Bee-O")
  expect verdicts(tab) == [unresolved]
  tab.click("Undo")
  record(tab, "Willow", words_field("Song"), "fitz-bew")
  expect verdicts(tab) == ["Song: fee-bee-o vs. fitz-bew"]

  // A trait that's deleted and added again starts out empty.
  tab.click(role(:tab, "Traits"))
  expect tab.is_visible("Recorded for 2 species")
  tab.click("Delete Song")
  add_trait(tab, "Song")
  expect verdicts(tab) == [unresolved]
}

test "a bird that has either of two songs isn't told from one that has one of them" {
  set_time_limit(120s)
  tab = with_songs(each("buzz or trill", "buzz, trill"), "trill")
  expect verdicts(tab) == [unresolved]
  tab.click("Undo")
  record(tab, "Willow", words_field("Song"), "whistle")
  expect verdicts(tab) == ["Song: buzz or trill vs. whistle"]
}

test "Enter keeps a song that's typed in full, though a longer one contains it" {
  set_time_limit(120s)
  tab = open_flycatchers()
  add_bird(tab, "Eastern Phoebe")
  add_trait(tab, "Song")
  edit_species(tab, "Eastern Phoebe", () => tab.type(words_field("Song"), "dry trill"))
  record(tab, "Alder", words_field("Song"), "trill")
  edit_species(tab, "Willow Flycatcher", () => {
    tab.type(words_field("Song"), "trill")
    tab.press("enter")
    expect tab.is_visible("Remove: trill")
  })

  expect verdicts(tab)[0] == unresolved
}

test "a trait with a unit is compared as a range" {
  tab = open_flycatchers()
  record_trait(tab, "Weight", "12-14", "14.5-16", unit: "g")
  expect verdicts(tab) == ["Weight: 12–14 g vs. 14.5–16 g"]
}

test "a trait's name can't be used twice" {
  tab = open_tab("/")
  tab.click(role(:tab, "Traits"))
  tab.type("Trait", "bill  SHAPE")
  expect tab.is_disabled("Add trait") and tab.is_visible("There's already a trait with this name.")
}

test "a song that the author doesn't know tells no birds apart, whichever apostrophe he types" {
  set_time_limit(120s)
  expect verdicts(with_songs("Don’t know", "fitz-bew")) == [unresolved]
}

test "values that overlap aren't a mark just because they're written differently" {
  set_time_limit(120s)
  (alder, willow) =
    each(("3-5 notes", "4-6 notes"), ("Trill.", "trill"), ("slow or fast trill", "slow trill"))
  expect verdicts(with_songs(alder, willow)) == [unresolved]
}

test "Enter keeps a new song, though it's part of one that's on offer" {
  set_time_limit(120s)
  tab = open_flycatchers()
  add_trait(tab, "Song")
  record(tab, "Alder", words_field("Song"), "quick chirrup")
  tab.click("Edit Willow Flycatcher")
  tab.type(words_field("Song"), "chirr")
  tab.press("enter")
  tab.click("Save species")
  expect verdicts(tab) == ["Song: quick chirrup vs. chirr"]
}

test "what's typed for an own trait is what's recorded, whatever is on offer and however it ends" {
  set_time_limit(120s)
  var book = Guide { species: [], plates: [], own_traits: [], last_id: 0 }
  book.add_plate()
  book.add_trait("Song", :free_words, none)
  for name in ["Knot", "Ruff"] {
    var bird = Species { id: unsaved_id, name }
    bird.recorded["own-2"] = :words(tidy_words([each("dry trill", "trill", "trilled buzz, trill")]))
    book.save_species(bird, 1)
  }

  tab = open_tab("/")
  tab.store(:unsent, "guide", json.encode(book))
  tab.click("Edit Ruff")
  tab.type(words_field("Song"), "trill")
  tab.press(each("enter", "tab"))
  wanted = Set.of(book.species[1].main().words("own-2") + ["trill"])
  expect Set.of(tab.texts(css(".chip > :first-child"))) == wanted
}

test "a phrase isn't a mark against its own part, since a bird in a thicket could be either" {
  set_time_limit(120s)
  tab = open_flycatchers()
  record_trait(tab, "Habitat", "bog and thicket", "thicket")
  expect verdicts(tab) == [unresolved]
}

test "Marks says that only words are compared beside an own trait of words, and the plate doesn't" {
  set_time_limit(120s)
  tab = open_flycatchers()
  record_trait(tab, "Habitat", "over 3", "4")
  record_trait(tab, "Weight", "12", "15", unit: "g")
  add_bird(tab, "Eastern Phoebe")  // Marks then lists built-in traits too.
  expect verdicts(tab)[0] == "Habitat: over 3 vs. 4"

  remark = "Only its words are compared, so check that they mean different things."
  expect tab.is_visible("Use Weight") and tab.is_visible("Use Wing pattern")
  expect tab.texts(css(".remark")) == [remark]
  expect tab.texts(css(".candidates li:has(.remark) .name")) == ["Habitat"]

  // A PNG is painted from the same layout as the SVG.
  svg = exported(tab, "Print drawing (SVG)").text()
  expect svg.contains("Habitat") and not svg.contains("compared")
  tab.set_printing(true)
  expect not tab.is_visible(remark)
}

fn with_eye_rings(alder: Str, willow: Str) -> BrowserTab {
  tab = open_flycatchers()
  record_trait(tab, "Eye ring width", alder, willow, unit: "mm")
  tab
}

test "an own measurement can be zero or start at zero, and only a blank is unknown" {
  set_time_limit(120s)
  (alder, willow, verdict) = each(
    ("0-0.4", "0.5-1", "Eye ring width: 0–0.4 mm vs. 0.5–1 mm"),
    ("0", "1", "Eye ring width: 0 mm vs. 1 mm"),
    ("0", "0-1", unresolved[..]),
    ("", "1", unresolved[..]),
  )
  expect verdicts(with_eye_rings(alder, willow)) == [verdict]
}

test "a zero is still there after a reload, in its form and in a restored backup" {
  set_time_limit(120s)
  tab = with_eye_rings("0", "1")
  tab.reload()
  expect verdicts(tab) == ["Eye ring width: 0 mm vs. 1 mm"]
  other = restored_elsewhere(tab)
  other.type("Open a plate", "Confusing Flycatchers")
  expect verdicts(other) == ["Eye ring width: 0 mm vs. 1 mm"]
  other.click("Edit Alder Flycatcher")
  expect other.value("Eye ring width (mm)") == "0"
}

test "words that only a female has are counted, and offered for other birds" {
  set_time_limit(120s)
  var book = ducks()
  book.add_trait("Call", :free_words, none)
  book.species[0].other_plumages[0].own["own-3"] = :words(["quack"])
  tab = open_guide(book)
  tab.click(role(:tab, "Traits"))
  expect tab.is_visible("Recorded for 1 species")
  tab.click(role(:tab, "Plates"))
  tab.click("Edit Garganey")
  tab.type(words_field("Call"), "qu")
  expect tab.is_visible(role(:option, "quack"))
}
