// Two tabs share one guide, and a form may stay open in one while the other changes it.
import test_tabs { BrowserTab, open_tab }
import ../helpers { chosen_birds, title }

with test_tabs

fn add_species(tab: BrowserTab, name: Str) {
  tab.click("New species")
  tab.type("Name", name)
  tab.click("Save species")
}

test "saving a species that another tab has undone doesn't lose the guide" {
  (first, second) = (open_tab("/"), open_tab("/"))
  first.type("Title", "Waders")
  add_species(first, "Dunlin")
  second.click("Edit Dunlin")
  first.click("Undo")
  second.click("Save species")
  second.reload()
  expect title(second) == "Waders"
}

test "a form that was left open doesn't take back what another tab has saved" {
  (first, second) = (open_tab("/"), open_tab("/"))
  second.click("Edit Willet")
  first.click("Edit Willet")
  first.type("Length (cm)", "30-45")
  first.click("Save species")
  second.type("Scientific name", "Catoptrophorus")
  second.click("Save species")
  first.click("Edit Willet")
  expect first.value("Length (cm)") == "30–45"
}

test "a form that was left open doesn't replace a different species" {
  (first, second) = (open_tab("/"), open_tab("/"))
  add_species(first, "Dunlin")
  second.click("Edit Dunlin")
  first.click("Undo")
  add_species(first, "Sanderling")
  second.click("Save species")
  expect chosen_birds(first)[3..] == ["D. Sanderling"]
}
