import test_tabs { BrowserTab, css, open_tab, role }
import ../helpers { add_plumage, ducks, open_guide, replace_word, set_source, six_plumages }

with test_tabs

fn plumage_tabs(tab: BrowserTab) -> List<Text> { tab.texts(css("dialog [role=tab]")) }

fn portrait(tab: BrowserTab) -> List<Text?> {
  shapes = tab.count(css("dialog .portrait polygon"))
  List.filled_by(
    shapes,
    at => tab.attribute(css("dialog .portrait polygon:nth-child({at + 1})"), "fill"),
  )
}

test "a species starts with a main plumage called adult, which can't be deleted" {
  tab = open_tab("/")
  tab.click(each("Edit Willet", "New species"))
  expect plumage_tabs(tab) == ["adult"] and tab.value("Plumage name") == "adult"
  expect not tab.is_visible("Delete plumage") and not tab.is_visible("Length in this plumage")
}

test "the form says where each trait comes from, and shows the value that's followed" {
  set_time_limit(120s)
  tab = open_guide(ducks())
  tab.click("Edit Teal")
  tab.type("Wingspan (cm)", "53-59")
  tab.click("Oct: absent")
  set_source(tab, "female", "Bill length", "Unknown")
  sources = ["Length", "Bill length", "Wingspan", "Season", "Bill color", "Crown color"]
  expect sources.map(it => tab.value("{it} in this plumage"))
    == ["own", "unknown", "same", "same", "same", "own"]
  expect tab.value("Length (cm)") == "30–33" and tab.is_disabled("Oct: common")
  expect tab.texts(css(".followed"))[..4] == ["not recorded", "53–59 cm", "not recorded", "black"]
}

test "the portrait shows the plumage that's being edited" {
  set_time_limit(120s)
  tab = open_guide(ducks())
  tab.click("Edit Garganey")
  brown_crowned = portrait(tab)
  tab.click("Cancel")
  tab.click("Edit Teal")
  expect portrait(tab) != brown_crowned
  tab.click(role(:tab, "female"))
  expect portrait(tab) == brown_crowned
}

test "a word that's typed without Enter stays with its plumage when another is chosen" {
  set_time_limit(120s)
  tab = open_guide(ducks())
  tab.click("Edit Teal")
  replace_word(tab, "Crown color", none, "green")
  tab.click(role(:tab, "female"))
  expect tab.texts(css(".chip > :first-child")) == ["brown"]
  tab.click(role(:tab, "male"))
  expect tab.texts(css(".chip > :first-child")) == ["black", "rufous", "green"]
}

test "a slip in one plumage is refused and shown, though another is open" {
  set_time_limit(120s)
  (field, typed, problem) = each(
    ("Plumage name", " Male ", "Another plumage of this species has this name."),
    ("Plumage name", "", "Give the plumage a name."),
    (
      "Length (cm)",
      "0-2",
      "This measurement has to be above zero. Leave it blank if it's unknown.",
    ),
  )
  tab = open_guide(ducks())
  tab.click("Edit Teal")
  tab.click(role(:tab, "female"))
  tab.type(field, typed)
  tab.click(css("dialog [role=tab]:first-child"))
  tab.click("Save species")
  expect tab.is_visible(problem) and tab.is_visible("Not saved. Mend the fields marked in red.")
  expect plumage_tabs(tab)[1].ends_with(", to mend") and tab.is_disabled("Undo")
}

test "a seventh plumage can't be added until one is deleted" {
  set_time_limit(120s)
  tab = open_guide(ducks())
  tab.click("Edit Teal")
  for name in ["juvenile", "eclipse", "chick", "first-winter female, worn"] {
    add_plumage(tab, name)
  }

  expect tab.is_disabled("Add plumage")
  tab.click(role(:tab, "eclipse"))
  tab.click("Delete plumage")
  expect tab.is_enabled("Add plumage") and tab.value("Plumage name") == "male"
  tab.click("Save species")
  tab.click("Edit Teal")
  expect plumage_tabs(tab) == ["male", "female", "juvenile", "chick", "first-winter female, worn"]
}

test "looking through the plumages isn't a change" {
  tab = open_guide(ducks())
  tab.click("Edit Teal")
  tab.click(role(:tab, "female"))
  tab.click(each("Cancel", "Save species"))
  expect not tab.is_visible("Save species") and tab.is_disabled("Undo")
}

test "six plumages fit a phone, in the lists and in the form" {
  set_time_limit(120s)
  tab = open_guide(six_plumages())
  tab.resize(360, 740)
  tab.click("Show plumages of Teal")
  for screen in ["Species", "Plates"] {
    tab.click(role(:tab, screen))
    expect not tab.overflows_horizontally(css("html"))
  }

  tab.click("Edit Teal (first-winter female, worn)")
  expect not tab.overflows_horizontally(css("dialog"))
}
