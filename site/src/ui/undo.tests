import test_tabs { open_tab }
import ../helpers { title }

with test_tabs

test "Undo takes back a run of typing at once, on the plate where it happened" {
  tab = open_tab("/")
  tab.type("Title", "Wad")
  tab.type("Title", "Waders")
  tab.type("Open a plate", "White Egrets")
  tab.click("Undo")
  expect title(tab) == "Shorebirds of the Mudflats" and tab.is_disabled("Undo")
  tab.click("Redo")
  expect title(tab) == "Waders"
}

test "the last plate can be deleted, and brought back" {
  tab = open_tab("/")
  for _ in 0..4 { tab.click("Delete this plate") }
  expect tab.is_visible("There are no plates yet.")
  tab.press("ctrl+z")
  expect title(tab) == "Confusing Flycatchers"
}
