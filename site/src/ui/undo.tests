import test_tabs { open_tab }
import ../helpers { chosen_birds, title }

with test_tabs

test "Undo takes back a run of typing at once, on the plate where it happened" {
  tab = open_tab("/")
  tab.type("Title", "Wad")
  tab.type("Title", "Waders")
  tab.type("Open a plate", "White Egrets")
  tab.click("Undo")
  expect title(tab) == "Shorebirds of the Mudflats" and tab.is_disabled("Undo")
  tab.click("Redo")
  expect title(tab) == "Waders"
}

test "the last plate can be deleted, and brought back" {
  tab = open_tab("/")
  for _ in 0..4 { tab.click("Delete this plate") }
  expect tab.is_visible("There are no plates yet.")
  tab.press("ctrl+z")
  expect title(tab) == "Confusing Flycatchers"
}

const with_willet: List<Text> = ["A. Whimbrel", "B. Willet", "C. Greater Yellowlegs"]
const without_willet: List<Text> = ["A. Whimbrel", "B. Greater Yellowlegs"]

test "Ctrl+Z undoes a step, and Ctrl+Shift+Z does it again" {
  tab = open_tab("/")
  tab.click("Take off Willet")
  tab.press("ctrl+z")
  expect chosen_birds(tab) == with_willet
  tab.press("ctrl+shift+z")
  expect chosen_birds(tab) == without_willet
}

test "Undo keeps 200 steps" {
  set_time_limit(600s)
  (presses, birds) = each((199, with_willet), (200, without_willet))
  tab = open_tab("/")
  tab.click("Take off Willet")
  for _ in 0..presses { tab.click("Solid ink silhouettes") }

  for _ in 0..200 { tab.click("Undo") }

  expect chosen_birds(tab) == birds and tab.is_disabled("Undo")
}
