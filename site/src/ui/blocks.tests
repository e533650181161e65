import test_tabs { BrowserTab, css, open_tab, wait }
import ../helpers { edit_species, open_sample, pair_key }

with test_tabs

fn headings(tab: BrowserTab) -> List<Text> {
  tab.texts(css(".paper .block svg:first-child text:first-of-type"))
}

// Leaves the block held over the top of the silhouettes.
fn start_dragging(tab: BrowserTab, block: Str) {
  tab.resize(1400, 1000)
  tab.point_at(css(".tray strong", text: block), 10, 5)
  tab.pointer_down()
  tab.point_at(css(".paper > header"), 200, 30)
  tab.point_at(css(".placed-blocks"), 200, 20)
  wait(500ms)
}

test "a block lands where it's dropped" {
  tab = open_tab("/")
  start_dragging(tab, "Comparison")
  tab.pointer_up()
  wait(500ms)
  expect headings(tab) == ["MARKS SIDE BY SIDE", "TO ONE SCALE", "WHEN TO LOOK"]
  expect tab.texts(css(".tray strong")) == ["In flight", "Note"]
}

test "Escape calls off a drag" {
  tab = open_tab("/")
  start_dragging(tab, "Comparison")
  tab.press("escape")
  tab.pointer_up()
  wait(500ms)
  expect headings(tab) == ["TO ONE SCALE", "WHEN TO LOOK"] and tab.is_disabled("Undo")
}

test "every pair keeps its verdict when all the blocks are removed" {
  tab = open_tab("/")
  before = pair_key(tab)
  tab.click("Remove Silhouettes")
  tab.click("Remove Season bars")
  expect headings(tab) == []
  expect pair_key(tab) == before and before.size == 7
}

test "a note keeps its words while it's off the plate" {
  tab = open_tab("/")
  tab.click("Add Note")
  tab.type("Note", "Come at low tide.")
  tab.click("Remove Note")
  tab.click("Add Note")
  expect tab.texts(css(".paper .block-note text")) == ["NOTES", "Come at low tide."]
}

test "solid ink paints a bird in one color" {
  tab = open_tab("/")
  colored = css(".paper [aria-label=Willet] polygon:not([fill='#26302bff'])")
  expect tab.count(colored) > 0
  tab.click("Solid ink silhouettes")
  expect tab.count(colored) == 0
}

test "a bird with no wingspan isn't drawn in flight, but is still among the silhouettes" {
  set_time_limit(120s)
  tab = open_sample("Hawks at the Feeder")
  edit_species(tab, "Cooper's Hawk", () => tab.type("Wingspan (cm)", ""))
  expect tab.texts(css(".block-flight svg:not(:first-child) tspan")).join(" ")
    == [
      "A. Sharp-shinned Hawk Wingspan 43–68 cm",
      "Not drawn, since its wingspan isn't recorded B. Cooper's Hawk",
    ].join(" ")
  expect tab.count(css(".block-flight [aria-label^=Cooper]")) == 0
  expect tab.count(css(".block-silhouettes [aria-label^=Cooper]")) == 1
}
