import test_tabs { css, open_tab }
import ./helpers { add_bird, callouts, chosen_birds, pair_key, title }

with test_tabs

test "the first plate tells three shorebirds apart by two marks" {
  tab = open_tab("/")
  expect callouts(tab)
    == [
      "Downcurved bill | unlike B, C | Gray legs | unlike C | A. Whimbrel | Numenius phaeopus",
      "Straight bill | unlike A | Gray legs | unlike C | B. Willet | Tringa semipalmata",
      "Straight or upturned bill | unlike A | Yellow legs | unlike A, B",
      "C. Greater Yellowlegs | Tringa melanoleuca",
    ].join(" | ")
  expect pair_key(tab) == [
    "TELLING THEM APART",
    "Whimbrel vs. Willet",
    "Bill shape: downcurved vs. straight",
    "Whimbrel vs. Greater Yellowlegs",
    "Bill shape: downcurved vs. straight or upturned",
    "Willet vs. Greater Yellowlegs",
    "Leg color: gray vs. yellow",
  ]
}

test "adding a bird updates the callouts, and taking it off puts them back" {
  tab = open_tab("/")
  before = callouts(tab)
  add_bird(tab, "Lesser Yellowlegs")
  expect callouts(tab).ends_with(
    "Yellow legs | unlike A, B | D. Lesser Yellowlegs | Tringa flavipes | Length: 23–27 cm | unlike A, B, C"
  )
  expect pair_key(tab)[11..]
    == ["Greater Yellowlegs vs. Lesser Yellowlegs", "Length: 29–33 cm vs. 23–27 cm"]
  tab.click("Take off Lesser Yellowlegs")
  expect callouts(tab) == before
}

test "a pair that nothing separates is flagged" {
  tab = open_tab("/")
  tab.type("Open a plate", "Confusing Flycatchers")
  expect pair_key(tab)[5..]
    == ["Alder Flycatcher vs. Willow Flycatcher", "Unresolved: no trait shown here separates them"]
}

test "a full plate takes no more birds" {
  tab = open_tab("/")
  for name in ["Marbled Godwit", "Least Tern", "Great Egret"] { add_bird(tab, name) }
  expect pair_key(tab).size == 1 + 2 * 15
  expect not tab.is_visible("Add a bird")
  expect tab.is_visible("A plate holds 6 birds. Take one off to add another.")
}

test "a new plate is still open after a reload" {
  tab = open_tab("/")
  tab.click("New plate")
  expect title(tab) == "Untitled plate"
  expect tab.is_visible("Choose two or more birds, and they'll be drawn here.")
  tab.type("Title", "Terns")
  add_bird(tab, "Least Tern")
  tab.reload()
  expect title(tab) == "Terns" and chosen_birds(tab) == ["A. Least Tern"]
}

test "Undo takes back a run of typing at once, on the plate where it happened" {
  tab = open_tab("/")
  tab.type("Title", "Wad")
  tab.type("Title", "Waders")
  tab.type("Open a plate", "White Egrets")
  tab.click("Undo")
  expect title(tab) == "Shorebirds of the Mudflats" and tab.is_disabled("Undo")
  tab.click("Redo")
  expect title(tab) == "Waders"
}

test "the last plate can be deleted, and brought back" {
  tab = open_tab("/")
  for _ in 0..4 { tab.click("Delete this plate") }
  expect tab.is_visible("There are no plates yet.")
  tab.press("ctrl+z")
  expect title(tab) == "Confusing Flycatchers"
}

test "two tabs keep each other's work, and neither can undo the other's" {
  (first, second) = (open_tab("/"), open_tab("/"))
  first.click("Take off Willet")
  add_bird(second, "Marbled Godwit")
  expect chosen_birds(first) == ["A. Whimbrel", "B. Greater Yellowlegs", "C. Marbled Godwit"]
  expect first.is_disabled("Undo")
}
