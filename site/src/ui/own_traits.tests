// Adding and deleting traits of your own, and what a measurement of your own can be.
import test_tabs { BrowserTab, css, open_tab, role }
import ../helpers {
  add_trait, callouts, ducks, edit_species, open_flycatchers, open_guide, record, record_trait,
  restored_elsewhere, unresolved, verdicts, words_field,
}

with test_tabs

test "a song resolves a pair once both are recorded and differ by more than capitals" {
  set_time_limit(120s)
  tab = open_flycatchers()
  add_trait(tab, "Song")
  record(tab, "Alder", words_field("Song"), "fee-bee-o")
  expect verdicts(tab) == [unresolved]
  record(tab, "Willow", words_field("Song"), "Fee-Bee-O")
  expect verdicts(tab) == [unresolved]
  tab.click("Undo")
  record(tab, "Willow", words_field("Song"), "fitz-bew")
  expect verdicts(tab) == ["Song: fee-bee-o vs. fitz-bew"]

  // A trait that's deleted and added again starts out empty.
  tab.click(role(:tab, "Traits"))
  expect tab.is_visible("Recorded for 2 species")
  tab.click("Delete Song")
  add_trait(tab, "Song")
  expect verdicts(tab) == [unresolved]
}

test "a trait with a unit is compared as a range" {
  tab = open_flycatchers()
  record_trait(tab, "Weight", "12-14", "14.5-16", unit: "g")
  expect verdicts(tab) == ["Weight: 12–14 g vs. 14.5–16 g"]
}

test "a comma in a measurement is a decimal point, so one of thousands is refused" {
  set_time_limit(120s)
  tab = open_flycatchers()
  record_trait(tab, "Weight", "3,4", "4", unit: "g")
  expect verdicts(tab) == ["Weight: 3.4 g vs. 4 g"]
  tab.click("Edit Alder Flycatcher")
  tab.type("Weight (g)", "1,000")
  tab.click("Save species")
  expect tab.texts(css(".field .danger")) == ["Use at most one decimal place, as in 5.8."]
}

// The outlines of the callouts' poles, and of the dots at which those end.
fn pointers(tab: BrowserTab) -> List<Text?> {
  shapes = ".block-silhouettes svg:not(:first-child) > polygon"
  List.filled_by(
    tab.count(css(shapes)),
    at => tab.attribute(css("{shapes}:nth-of-type({at + 1})"), "points"),
  )
}

test "a trait's callout points at the part that was chosen for it, and isn't under the name" {
  set_time_limit(120s)
  tab = open_flycatchers()
  tab.click(role(:tab, "Traits"))
  tab.type("Trait", "eye color")
  tab.type("Its callout points at", "the face")
  tab.click("Add trait")
  tab.click(role(:tab, "Plates"))
  record(tab, "Alder", words_field("Eye color"), "Greyish")
  record(tab, "Willow", words_field("Eye color"), "red")
  expect callouts(tab)
    == [
      "Eye color: greyish | unlike B | A. Alder Flycatcher | Empidonax alnorum",
      "Eye color: red | unlike A | B. Willow Flycatcher | Empidonax traillii",
    ].join(" | ")

  // The callouts of Cheek color point at the face too.
  own_pointers = pointers(tab)
  tab.type("Use Eye color", "Never")
  expect pointers(tab) != own_pointers
  edit_species(tab, "Willow Flycatcher", () => {
    tab.click(css(".field:has(input[aria-label='Cheek color']) [aria-label='Remove: olive']"))
    tab.type(words_field("Cheek color"), "gray")
  })

  expect verdicts(tab) == ["Cheek color: olive vs. gray"] and pointers(tab) == own_pointers
}

test "a trait's name can't be used twice" {
  tab = open_tab("/")
  tab.click(role(:tab, "Traits"))
  tab.type("Trait", "bill  SHAPE")
  expect tab.is_disabled("Add trait") and tab.is_visible("There's already a trait with this name.")
}

fn with_eye_rings(alder: Str, willow: Str) -> BrowserTab {
  tab = open_flycatchers()
  record_trait(tab, "Eye ring width", alder, willow, unit: "mm")
  tab
}

test "an own measurement can be zero or start at zero, and only a blank is unknown" {
  set_time_limit(120s)
  (alder, willow, verdict) = each(
    ("0-0.4", "0.5-1", "Eye ring width: 0–0.4 mm vs. 0.5–1 mm"),
    ("0", "1", "Eye ring width: 0 mm vs. 1 mm"),
    ("0", "0-1", unresolved[..]),
    ("", "1", unresolved[..]),
  )
  expect verdicts(with_eye_rings(alder, willow)) == [verdict]
}

test "a zero is still there after a reload, in its form and in a restored backup" {
  set_time_limit(120s)
  tab = with_eye_rings("0", "1")
  tab.reload()
  expect verdicts(tab) == ["Eye ring width: 0 mm vs. 1 mm"]
  other = restored_elsewhere(tab)
  other.type("Open a plate", "Confusing Flycatchers")
  expect verdicts(other) == ["Eye ring width: 0 mm vs. 1 mm"]
  other.click("Edit Alder Flycatcher")
  expect other.value("Eye ring width (mm)") == "0"
}

test "words that only a female has are counted, and offered for other birds" {
  set_time_limit(120s)
  var book = ducks()
  book.add_trait("Call", :free_words, none)
  book.species[0].other_plumages[0].own["own-3"] = :words(["quack"])
  tab = open_guide(book)
  tab.click(role(:tab, "Traits"))
  expect tab.is_visible("Recorded for 1 species")
  tab.click(role(:tab, "Plates"))
  tab.click("Edit Garganey")
  tab.type(words_field("Call"), "qu")
  expect tab.is_visible(role(:option, "quack"))
}
