import test_tabs { BrowserTab, css, open_tab }
import ../helpers {
  add_bird, add_plumage, callouts, chosen_birds, ducks, exported, open_guide, pair_key, set_source,
  unresolved, verdicts, wholes,
}
import ../rules/species { Species }

with test_tabs

fn options_for(tab: BrowserTab, typed: Str) -> List<Text> {
  tab.type("Add a bird", typed)
  tab.texts(css("[role=listbox] [role=option]"))
}

test "birds that are drawn like those on the plate are offered first, and then the rest by name" {
  tab = open_tab("/")
  tab.click("Add a bird")
  names = options_for(tab, "")
  expect names[..4]
    == ["Lesser Yellowlegs", "Long-billed Curlew", "Marbled Godwit", "Alder Flycatcher"]
  expect names.size == 20 and names[3..] == names[3..].sorted()
}

test "a bird is found by part of either name, but punctuation isn't overlooked" {
  tab = open_tab("/")
  for typed in ["accipiter", "sharp-shinned"] {
    expect options_for(tab, typed) == ["Sharp-shinned Hawk"]
  }

  for typed in ["sharp shinned", "coopers"] { expect options_for(tab, typed) == [] }
}

test "Enter adds the bird whose name was typed, though a longer name contains it" {
  tab = open_tab("/")
  for name in ["Common Snipe", "Snipe"] {
    tab.click("New species")
    tab.type("Name", name)
    tab.click("Save species")
    tab.click("Take off {name}")
  }

  tab.type("Add a bird", "snipe")
  tab.press("enter")
  expect chosen_birds(tab)[3..] == ["D. Snipe"]
}

test "a full plate takes no more birds" {
  tab = open_tab("/")
  for name in ["Marbled Godwit", "Least Tern", "Great Egret"] { add_bird(tab, name) }
  expect pair_key(tab).size == 1 + 2 * 15
  expect not tab.is_visible("Add a bird")
  expect tab.is_visible("A plate holds 6 birds. Take one off to add another.")
}

fn open_birds(names: [Text]) -> BrowserTab {
  var book = ducks()
  book.plates[0].bird_ids.clear()
  tab = open_guide(book)
  for name in names { add_bird(tab, name) }

  tab
}

fn three_ducks() -> BrowserTab { open_birds(["Teal (male)", "Teal (female)", "Garganey"]) }

fn offered(tab: BrowserTab, typed: Str) -> List<Text> {
  options_for(tab, typed).filter(name => name.starts_with(typed))
}

test "a plumage is compared by its own values" {
  (name, verdict) = each(
    ("Teal (male)", "Crown color: rufous vs. brown"),
    ("Teal (female)", "Length: 30–33 cm vs. 37–41 cm"),
  )
  expect pair_key(open_birds([name, "Garganey"]))[1..] == ["{name} vs. Garganey", verdict]
}

test "a whole species isn't offered beside its plumages, nor they beside it" {
  set_time_limit(120s)
  expect offered(open_birds([]), "Teal") == ["Teal", "Teal (female)", "Teal (male)"]
  expect offered(open_birds([]), "Garganey") == ["Garganey"]
  expect offered(open_birds(["Teal (male)"]), "Teal") == ["Teal (female)"]
  expect offered(open_birds(["Teal"]), "Teal") == []
}

test "a plumage's Edit opens the form at it, and its new name is on the plate and in the files" {
  set_time_limit(120s)
  tab = three_ducks()
  tab.click("Edit Teal (female)")
  tab.type("Plumage name", "hen")
  tab.click("Save species")
  expect chosen_birds(tab) == ["A. Teal (male)", "B. Teal (hen)", "C. Garganey"]
  expect callouts(tab).contains("B. Teal (hen)") and pair_key(tab).has("Teal (hen) vs. Garganey")
  svg = exported(tab, "{each("Print", "Phone")} drawing (SVG)").text()
  expect svg.contains("B. Teal (hen)") and not svg.contains("female")
}

test "a plumage of unknown length isn't drawn, though the main one has a length" {
  set_time_limit(120s)
  tab = three_ducks()
  tab.click("Edit Teal (male)")
  set_source(tab, "female", "Length", "Unknown")
  tab.click("Save species")
  expect tab.count(css(".block-silhouettes [aria-label^=Teal]")) == 1
  expect callouts(tab).contains("Not drawn, since its length isn't recorded | B. Teal (female)")
  expect verdicts(tab)[2] == unresolved
}

test "a deleted plumage leaves the plate, and Undo puts it back in its place" {
  set_time_limit(120s)
  tab = three_ducks()
  tab.click("Edit Teal (female)")
  tab.click("Delete plumage")
  is_replaced = each(false, true)
  if is_replaced { add_plumage(tab, "female") }
  tab.click("Save species")
  expect chosen_birds(tab)
    == [if is_replaced { "A. Teal (male)" } else { "A. Teal" }, "B. Garganey"]
  tab.click("Undo")
  tab.reload()
  expect chosen_birds(tab) == ["A. Teal (male)", "B. Teal (female)", "C. Garganey"]
}

test "a deleted species takes off all of its plumages" {
  set_time_limit(120s)
  tab = three_ducks()
  tab.click("Edit Teal (female)")
  tab.click("Delete species")
  tab.reload()
  expect chosen_birds(tab) == ["A. Garganey"]
}

test "Show plumages puts them in the species' place, and one Undo takes that back" {
  set_time_limit(120s)
  tab = open_guide(ducks())
  expect tab.count(css("button", text: "Show plumages")) == 1
  tab.click("Show plumages of Teal")
  expect chosen_birds(tab) == ["A. Teal (male)", "B. Teal (female)", "C. Garganey"]
  expect not callouts(tab).contains("shown") and not tab.is_visible("Show plumages")
  expect tab.texts(css(".candidates .is-shown .name")) == ["Crown color", "Length"]
  expect tab.is_visible("3 of 3 pairs told apart, with 2 marks.")
  tab.click("Undo")
  expect chosen_birds(tab) == ["A. Teal", "B. Garganey"] and tab.is_disabled("Undo")
}

fn teal_among(others: Int) -> BrowserTab {
  var book = ducks()
  for id in 3..=others + 1 { book.species.push(Species { id, name: "Duck {id}" }) }
  book.plates[0].bird_ids = wholes([2, 1] + book.species[2..].map(it => it.id))
  open_guide(book)
}

test "Show plumages can make six birds" {
  tab = teal_among(4)
  tab.click("Show plumages of Teal")
  expect chosen_birds(tab)
    == ["A. Garganey", "B. Teal (male)", "C. Teal (female)", "D. Duck 3", "E. Duck 4", "F. Duck 5"]
}

test "where it would make seven, it says so and changes nothing" {
  tab = teal_among(5)
  before = chosen_birds(tab)
  tab.click("Show plumages of Teal")
  expect tab.is_visible(
    "Teal has 2 plumages, and a plate holds 6 birds. Take others off to make room."
  )
  expect chosen_birds(tab) == before and tab.is_disabled("Undo")
}
