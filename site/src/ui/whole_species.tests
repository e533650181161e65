// A whole Teal, which has a male and a female, beside a Garganey.
import test_tabs { BrowserTab, css, role }
import ../helpers {
  add_plumage, callouts, ducks, edit_species, open_guide, replace_word, restored_elsewhere,
  set_source, unresolved, verdicts,
}

with test_tabs

test "its length runs from the lowest to the highest, over any gap" {
  set_time_limit(120s)
  tab = open_guide(ducks())
  expect verdicts(tab) == [unresolved]
  edit_species(tab, "Garganey", () => tab.type("Length (cm)", "39-41"))
  expect verdicts(tab) == ["Length: 30–38 cm vs. 39–41 cm"]
  edit_species(tab, "Garganey", () => tab.type("Length (cm)", "33.2-33.8"))
  expect verdicts(tab) == [unresolved]
}

test "each drawing of it says which plumage is shown, and its wingspan is that of them all" {
  set_time_limit(120s)
  tab = open_guide(ducks())
  expect callouts(tab) == "male shown | A. Teal | B. Garganey"
  tab.click("Add In flight")
  (source, wingspan) = each(("Its own", "Wingspan 50–59 cm"), ("Unknown", "Wingspan not recorded"))
  edit_species(tab, "Teal", () => {
    tab.type("Wingspan (cm)", "53-59")
    set_source(tab, "female", "Wingspan", source)
    if source == "Its own" { tab.type("Wingspan (cm)", "50-55") }
  })

  expect tab.texts(css(".block-flight svg:not(:first-child) text"))[..3]
    == ["male shown", "A. Teal", wingspan]
}

test "it's drawn just when its main plumage has a length" {
  set_time_limit(120s)
  tab = open_guide(ducks())
  edit_species(tab, "Teal", () => set_source(tab, "female", "Length", "Unknown"))
  expect callouts(tab) == "male shown | A. Teal | B. Garganey"
  tab.click("Undo")
  edit_species(tab, "Teal", () => tab.type("Length (cm)", ""))
  expect callouts(tab) == "Not drawn, since its length isn't recorded | A. Teal | B. Garganey"
}

test "the female's bill follows the male's, is her own or is unknown" {
  set_time_limit(180s)
  tab = open_guide(ducks())
  edit_species(tab, "Garganey", () => replace_word(tab, "Bill color", "black", "gray"))
  expect verdicts(tab) == ["Bill color: black vs. gray"]
  edit_species(tab, "Teal", () => replace_word(tab, "Bill color", "black", "yellow"))
  expect verdicts(tab) == ["Bill color: yellow vs. gray"]
  edit_species(tab, "Teal", () => {
    set_source(tab, "female", "Bill color", "Its own")
    replace_word(tab, "Bill color", none, "orange")
  })

  expect verdicts(tab) == ["Bill color: yellow or orange vs. gray"]
  edit_species(tab, "Teal", () => set_source(tab, "female", "Bill color", "Unknown"))
  expect verdicts(tab) == [unresolved]
  tab.reload()
  expect verdicts(tab) == [unresolved]

  other = restored_elsewhere(tab)
  expect verdicts(other) == [unresolved]
  edit_species(other, "Teal", () => set_source(other, "female", "Bill color", "Same as male"))
  expect verdicts(other) == ["Bill color: yellow vs. gray"]
}

fn press_months(tab: BrowserTab, months: Str, presence: Str) {
  for month in months.words() { tab.click("{month}: {presence}") }
}

// From January on, for the months that have a bar.
fn bar_thicknesses(tab: BrowserTab, name: Str) -> List<F64> {
  bars = ".block-seasons [aria-label='{name}'] polygon"
  List.filled_by(tab.count(css(bars)), at => {
    points = tab.attribute(css("{bars}:nth-child({at + 1})"), "points") else ""
    heights = points.words().list().filter_map(point => point.cut(',').1?.to_float())
    ((heights.max() else 0.0) - (heights.min() else 0.0)).round()
  })
}

test "its season has every plumage's months, and is unknown if one has none" {
  set_time_limit(180s)
  tab = open_guide(ducks())
  edit_species(tab, "Teal", () => press_months(tab, "Oct Nov Dec Jan Feb Mar", "absent"))
  edit_species(tab, "Garganey", () => press_months(tab, "Apr May Jun Jul Aug", "absent"))
  expect verdicts(tab) == ["Season: Oct–Mar vs. Apr–Aug"]
  edit_species(tab, "Teal", () => {
    add_plumage(tab, "juvenile")
    set_source(tab, "juvenile", "Season", "Its own")
    for presence in ["absent", "common"] { press_months(tab, "Aug Sep", presence) }
  })

  expect verdicts(tab) == [unresolved]
  expect bar_thicknesses(tab, "Teal: Aug–Mar") == [11.0, 11.0, 11.0, 3.0, 3.0, 11.0, 11.0, 11.0]
  edit_species(tab, "Teal", () => {
    tab.click(role(:tab, "juvenile"))
    press_months(tab, "Aug Sep", "scarce")
  })

  expect tab.texts(css(".block-seasons text"))[14..]
    == ["A. Teal", "Season not recorded", "B. Garganey"]
  expect verdicts(tab) == [unresolved]
}

test "an own trait has every plumage's words, and can be deleted" {
  set_time_limit(180s)
  var book = ducks()
  book.add_trait("Call", :free_words, none)
  tab = open_guide(book)
  edit_species(tab, "Garganey", () => replace_word(tab, "Call", none, "rattle"))
  edit_species(tab, "Teal", () => {
    replace_word(tab, "Call", none, "dry trill")
    set_source(tab, "female", "Call", "Its own")
    replace_word(tab, "Call", none, "quack")
  })

  expect verdicts(tab) == ["Call: dry trill or quack vs. rattle"]
  edit_species(tab, "Garganey", () => replace_word(tab, "Call", "rattle", "trill"))
  expect verdicts(tab) == [unresolved]
  tab.click("Undo")
  edit_species(tab, "Teal", () => {
    tab.click(role(:tab, "female"))
    replace_word(tab, "Call", "quack", "not sure")
  })

  expect verdicts(tab) == [unresolved]
  tab.click(role(:tab, "Traits"))
  tab.click("Delete Call")
  expect restored_elsewhere(tab).is_visible("Restored 2 species and 1 plate.")
}
