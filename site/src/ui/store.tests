// Two tabs share one guide, and a form may stay open in one while the other changes it.
import json
import test_tabs { BrowserTab, css, open_tab, role }
import ../helpers {
  add_bird, add_plumage, add_trait, chosen_birds, ducks, open_guide, restore_from, title, wholes,
  words_field,
}
import ../rules/species { Species }

with test_tabs

fn add_species(tab: BrowserTab, name: Str) {
  tab.click("New species")
  tab.type("Name", name)
  tab.click("Save species")
}

test "two tabs keep each other's work, and neither can undo the other's" {
  (first, second) = (open_tab("/"), open_tab("/"))
  first.click("Take off Willet")
  add_bird(second, "Marbled Godwit")
  expect chosen_birds(first) == ["A. Whimbrel", "B. Greater Yellowlegs", "C. Marbled Godwit"]
  expect first.is_disabled("Undo")
}

test "saving a species that another tab has undone doesn't lose the guide" {
  (first, second) = (open_tab("/"), open_tab("/"))
  first.type("Title", "Waders")
  add_species(first, "Dunlin")
  second.click("Edit Dunlin")
  first.click("Undo")
  second.click("Save species")
  second.reload()
  expect title(second) == "Waders"
}

test "a form that was left open doesn't take back what another tab has saved" {
  (first, second) = (open_tab("/"), open_tab("/"))
  second.click("Edit Willet")
  first.click("Edit Willet")
  first.type("Length (cm)", "30-45")
  first.click("Save species")
  second.type("Scientific name", "Catoptrophorus")
  second.click("Save species")
  expect second.has_text(css("dialog .alert"), "Another tab has changed or deleted Willet")
  expect second.is_visible("Another species has this name.")
  expect not second.is_visible("Delete species")
  first.click("Edit Willet")
  expect first.value("Length (cm)") == "30–45"
}

test "a form that was left open doesn't replace a different species" {
  (first, second) = (open_tab("/"), open_tab("/"))
  add_species(first, "Dunlin")
  second.click("Edit Dunlin")
  first.click("Undo")
  add_species(first, "Sanderling")
  second.click("Save species")
  expect chosen_birds(first)[3..] == ["D. Sanderling"]
}

fn saved_in(tab: BrowserTab) -> Guide {
  text = tab.stored(:unsent, "guide") else panic("nothing is saved")
  book = read_guide(text) else panic("the saved guide can't be read")
  expect book == json.try_decode<Guide>(text)  // It needed no mending.
  book
}

// Birds with nothing recorded aren't drawn, which keeps the test below quick.
const small_guide = Guide {
  species: [Species { id: 1, name: "Knot" }, Species { id: 2, name: "Ruff" }],
  plates: [Plate { id: 1, bird_ids: wholes([1, 2]) }],
  own_traits: [],
  last_id: 2,
}

type Work = undo | add_species | add_trait | edit_newest | delete_newest | restore_backup

fn carry_out(tab: BrowserTab, work: Work, name: Str) {
  newest = saved_in(tab).species.last()?.name else panic("there are no species")
  match work {
    :undo => tab.click("Undo")
    :add_species => add_species(tab, name)
    :add_trait => add_trait(tab, name)
    :edit_newest | :delete_newest => {
      tab.click("Edit {newest}")
      tab.type("Scientific name", name)
      tab.click(if work == :edit_newest { "Save species" } else { "Delete species" })
    }
    :restore_backup => {
      restore_from(tab, json.encode(small_guide))
      tab.click("Replace")
    }
  }
}

test "whatever another tab does while a form is open, saving it loses the work of neither" {
  set_time_limit(300s)
  first = open_tab("/")
  first.store(:unsent, "guide", json.encode(small_guide))
  second = open_tab("/")
  add_species(first, "Dunlin")
  add_trait(first, "Song")
  second.click("Edit Dunlin")
  second.type("Name", "Red-backed Sandpiper")
  second.type(words_field("Song"), "trill")
  opened = saved_in(first).species.last()

  carry_out(first, each(Work.all), "One")
  carry_out(first, each(Work.all), "Two")
  before = saved_in(first)
  second.click("Save species")
  after = saved_in(first)

  expect after.plates == before.plates and after.own_traits == before.own_traits
  [typed] = after.species.filter(it => not before.species.has(it)) else panic("it wasn't saved")
  expect after.species.filter(it => it != typed) == before.species.filter(it => it != opened)
  expect typed.name == "Red-backed Sandpiper"
  for trait in after.own_traits {
    expect typed.main().words(trait.id) == if trait.label == "Song" { ["trill"] } else { [] }
  }
}

test "a form that was left open doesn't take back a plumage that another tab has saved" {
  set_time_limit(120s)
  (first, second) = (open_guide(ducks()), open_tab("/"))
  first.click("Show plumages of Teal")
  second.click("Edit Teal (female)")
  second.click("Delete plumage")
  first.click("Edit Teal (male)")
  add_plumage(first, "juvenile")
  first.click("Save species")
  expect second.has_text(css("dialog .alert"), "Another tab has changed or deleted Teal")
  second.type("Name", "Green-winged Teal")
  second.click("Save species")
  expect saved_in(first).species.map(bird => bird.plumages().map(it => it.name).join(" "))
    == ["male female juvenile", "adult", "male"]
  expect chosen_birds(first) == ["A. Teal (male)", "B. Teal (female)", "C. Garganey"]
}

test "a plumage that's deleted leaves a plate that another tab put it on meanwhile" {
  set_time_limit(120s)
  (first, second) = (open_guide(ducks()), open_tab("/"))
  second.click("Edit Teal")
  second.click(role(:tab, "female"))
  second.click("Delete plumage")
  first.click("Show plumages of Teal")
  second.click("Save species")
  expect chosen_birds(first) == ["A. Teal", "B. Garganey"] and first.is_disabled("Undo")
  expect saved_in(first).plates == ducks().plates
}
