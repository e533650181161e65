// Adding and deleting traits of your own, and what a measurement of your own can be.
import test_tabs { BrowserTab, open_tab, role }
import ../helpers {
  add_trait, ducks, open_flycatchers, open_guide, record, record_trait, restored_elsewhere,
  unresolved, verdicts, words_field,
}

with test_tabs

test "a song resolves a pair once both are recorded and differ by more than capitals" {
  set_time_limit(120s)
  tab = open_flycatchers()
  add_trait(tab, "Song")
  record(tab, "Alder", words_field("Song"), "fee-bee-o")
  expect verdicts(tab) == [unresolved]
  record(tab, "Willow", words_field("Song"), "Fee-Bee-O")
  expect verdicts(tab) == [unresolved]
  tab.click("Undo")
  record(tab, "Willow", words_field("Song"), "fitz-bew")
  expect verdicts(tab) == ["Song: fee-bee-o vs. fitz-bew"]

  // A trait that's deleted and added again starts out empty.
  tab.click(role(:tab, "Traits"))
  expect tab.is_visible("Recorded for 2 species")
  tab.click("Delete Song")
  add_trait(tab, "Song")
  expect verdicts(tab) == [unresolved]
}

test "a trait with a unit is compared as a range" {
  tab = open_flycatchers()
  record_trait(tab, "Weight", "12-14", "14.5-16", unit: "g")
  expect verdicts(tab) == ["Weight: 12–14 g vs. 14.5–16 g"]
}

test "a trait's name can't be used twice" {
  tab = open_tab("/")
  tab.click(role(:tab, "Traits"))
  tab.type("Trait", "bill  SHAPE")
  expect tab.is_disabled("Add trait") and tab.is_visible("There's already a trait with this name.")
}

fn with_eye_rings(alder: Str, willow: Str) -> BrowserTab {
  tab = open_flycatchers()
  record_trait(tab, "Eye ring width", alder, willow, unit: "mm")
  tab
}

test "an own measurement can be zero or start at zero, and only a blank is unknown" {
  set_time_limit(120s)
  (alder, willow, verdict) = each(
    ("0-0.4", "0.5-1", "Eye ring width: 0–0.4 mm vs. 0.5–1 mm"),
    ("0", "1", "Eye ring width: 0 mm vs. 1 mm"),
    ("0", "0-1", unresolved[..]),
    ("", "1", unresolved[..]),
  )
  expect verdicts(with_eye_rings(alder, willow)) == [verdict]
}

test "a zero is still there after a reload, in its form and in a restored backup" {
  set_time_limit(120s)
  tab = with_eye_rings("0", "1")
  tab.reload()
  expect verdicts(tab) == ["Eye ring width: 0 mm vs. 1 mm"]
  other = restored_elsewhere(tab)
  other.type("Open a plate", "Confusing Flycatchers")
  expect verdicts(other) == ["Eye ring width: 0 mm vs. 1 mm"]
  other.click("Edit Alder Flycatcher")
  expect other.value("Eye ring width (mm)") == "0"
}

test "words that only a female has are counted, and offered for other birds" {
  set_time_limit(120s)
  var book = ducks()
  book.add_trait("Call", :free_words, none)
  book.species[0].other_plumages[0].own["own-3"] = :words(["quack"])
  tab = open_guide(book)
  tab.click(role(:tab, "Traits"))
  expect tab.is_visible("Recorded for 1 species")
  tab.click(role(:tab, "Plates"))
  tab.click("Edit Garganey")
  tab.type(words_field("Call"), "qu")
  expect tab.is_visible(role(:option, "quack"))
}
