// The field in which the author's own words are typed, corrected and offered.
import test_tabs { BrowserTab, css, role }
import ../helpers {
  add_bird, add_plumage, add_trait, edit_species, open_flycatchers, open_guide, record, set_source,
  unresolved, verdicts, with_songs, words_field,
}
import ../rules/guide { Guide, unsaved_id }
import ../rules/species { Species }
import ../rules/words/splitting { split_own_words }

with test_tabs

fn chips(tab: BrowserTab) -> List<Text> {
  tab.texts(css(".field:has(input[aria-label='Song']) .chip > :first-child"))
}

test "an or that would be a form is refused, and stays in the field to be mended" {
  set_time_limit(120s)
  tab = open_flycatchers()
  add_trait(tab, "Song")
  saved = tab.stored(:unsent, "guide")
  tab.click("Edit Alder Flycatcher")
  typed = each("WA, OR, CA", "OR, ID", "WA, OR", "OR")
  tab.type(words_field("Song"), typed)
  if each(true, false) { tab.press("enter") }
  tab.click("Save species")
  expect tab.is_visible("Not saved. Mend the fields marked in red.")
  expect tab.has_text(css(".field .danger"), "spell the word out")
  expect tab.value(words_field("Song")) == typed and tab.stored(:unsent, "guide") == saved

  tab.type(words_field("Song"), "WA, Oregon")
  tab.click("Save species")
  tab.click("Edit Alder Flycatcher")
  expect chips(tab) == ["wa", "oregon"]
}

test "an or may follow a comma" {
  set_time_limit(120s)
  tab = with_songs("Bog, or thicket", "marsh")
  tab.click("Edit Alder Flycatcher")
  expect chips(tab) == ["bog", "thicket"]
}

fn open_alder() -> BrowserTab {
  tab = open_flycatchers()
  add_trait(tab, "Song")
  tab.click("Edit Alder Flycatcher")
  tab.focus(words_field("Song"))
  tab
}

fn enter(tab: BrowserTab, text: Str) {
  tab.type(words_field("Song"), text)
  tab.press("enter")
}

fn press_keys(tab: BrowserTab, text: Str) {
  for character in text.chars {
    tab.press(if character == ' ' { "space" } else { "{character}" })
  }
}

test "a value that's typed a key at a time is read whole, and isn't refused halfway" {
  set_time_limit(120s)
  tab = open_alder()
  press_keys(tab, "either bog, or")
  expect not tab.is_visible(css(".field .danger"))
  press_keys(tab, " fen")
  tab.press("enter")
  expect chips(tab) == ["bog", "fen"] and tab.value(words_field("Song")) == ""
}

test "a form is corrected in its place, and Escape puts it back" {
  set_time_limit(120s)
  tab = open_alder()
  enter(tab, "bog, fen, moor")
  tab.click("Correct: fen")
  expect tab.value(words_field("Song")) == "fen" and chips(tab) == ["bog", "moor"]
  enter(tab, "marsh or heath")
  expect chips(tab) == ["bog", "marsh", "heath", "moor"]

  tab.press("backspace")
  expect tab.value(words_field("Song")) == "moor"
  tab.press("escape")
  tab.click("Remove: marsh")
  expect chips(tab) == ["bog", "heath", "moor"] and tab.value(words_field("Song")) == ""
}

test "refused text outlasts a click on a chip and a look at another plumage" {
  set_time_limit(120s)
  tab = open_alder()
  add_plumage(tab, "juvenile")
  set_source(tab, "juvenile", "Song", "Its own")
  enter(tab, "CA")
  enter(tab, "WA, OR")
  expect tab.is_visible(css(".field .danger"))
  tab.click("Correct: ca")
  tab.click(role(:tab, "adult"))
  tab.click("Save species")
  expect chips(tab) == ["ca"] and tab.value(words_field("Song")) == "WA, OR"

  tab.type("Song in this plumage", "Unknown")
  tab.type("Song in this plumage", "Its own")
  expect chips(tab) == [] and tab.value(words_field("Song")) == ""
}

test "another bird's words are offered for the form that's being typed" {
  set_time_limit(120s)
  tab = with_songs("buzz", "dry trill")
  tab.click("Edit Alder Flycatcher")
  tab.type(words_field("Song"), "pip, tri")
  tab.click(role(:option, "dry trill"))
  expect chips(tab) == ["buzz", "pip", "dry trill"]
}

test "Enter keeps a song that's typed in full, though a longer one contains it" {
  set_time_limit(120s)
  tab = open_flycatchers()
  add_bird(tab, "Eastern Phoebe")
  add_trait(tab, "Song")
  edit_species(tab, "Eastern Phoebe", () => tab.type(words_field("Song"), "dry trill"))
  record(tab, "Alder", words_field("Song"), "trill")
  edit_species(tab, "Willow Flycatcher", () => {
    tab.type(words_field("Song"), "trill")
    tab.press("enter")
    expect tab.is_visible("Remove: trill")
  })

  expect verdicts(tab)[0] == unresolved
}

test "Enter keeps a new song, though it's part of one that's on offer" {
  set_time_limit(120s)
  tab = open_flycatchers()
  add_trait(tab, "Song")
  record(tab, "Alder", words_field("Song"), "quick chirrup")
  tab.click("Edit Willow Flycatcher")
  tab.type(words_field("Song"), "chirr")
  tab.press("enter")
  tab.click("Save species")
  expect verdicts(tab) == ["Song: quick chirrup vs. chirr"]
}

test "what's typed for an own trait is what's recorded, whatever is on offer and however it ends" {
  set_time_limit(120s)
  var book = Guide { species: [], plates: [], own_traits: [], last_id: 0 }
  book.add_plate()
  book.add_trait("Song", :free_words, none)
  for name in ["Knot", "Ruff"] {
    var bird = Species { id: unsaved_id, name }
    bird.recorded["own-2"] =
      :words(split_own_words([each("dry trill", "trill", "trilled buzz, trill")]))
    book.save_species(bird, 1)
  }

  tab = open_guide(book)
  tab.click("Edit Ruff")
  tab.type(words_field("Song"), "trill")
  tab.press(each("enter", "tab"))
  wanted = Set.of(book.species[1].main().words("own-2") + ["trill"])
  expect Set.of(tab.texts(css(".chip > :first-child"))) == wanted
}

test "each line of a pasted list is a form" {
  set_time_limit(120s)
  tab = open_alder()
  tab.paste(words_field("Song"), "bog\r\nwet thicket\tfen\n")
  tab.press("enter")
  expect chips(tab) == ["bog", "wet thicket", "fen"]
}

test "leaving the field makes its chips, and doesn't move Save species away from a click" {
  set_time_limit(120s)
  tab = open_alder()
  tab.resize(1280, 1600)
  tab.type(words_field("Song"), "bog, fen")
  tab.click("Scientific name")
  expect chips(tab) == ["bog", "fen"]

  tab.type(words_field("Song"), "moor, heath, wet thicket, dry scrub, alder swamp, willow swamp")
  tab.hover("Save species")
  tab.pointer_down()
  tab.pointer_up()
  expect not tab.is_visible("Save species")
}

test "a thousands comma outlasts being typed a key at a time, and being corrected" {
  set_time_limit(120s)
  tab = open_alder()
  press_keys(tab, "1,000 m,3,4")
  tab.press("enter")
  tab.click("Correct: 1,000 m")
  press_keys(tab, " up")
  tab.press("enter")
  expect chips(tab) == ["1,000 m up", "3", "4"]
}
