// The switch that leaves off the key.
import json
import test_tabs { BrowserTab, css, open_tab }
import ../helpers {
  add_bird, callouts, exported, open_sample, pair_key, restored_elsewhere, unresolved,
}
import ../rules/guide { Guide }
import ../samples/sample_guide { first_guide }

with test_tabs

const switch = "Show the key"
const hint = "A pair stays at the foot if it's unresolved, or no block shows its marks."

fn open_new(title: Str, birds: [Text]) -> BrowserTab {
  tab = open_tab("/")
  tab.click("New plate")
  tab.type("Title", title)
  for name in birds { add_bird(tab, name) }

  tab
}

fn on_plate(tab: BrowserTab) -> List<Text> { tab.texts(css(".paper text")) }

fn svg(tab: BrowserTab, layout: Str) -> Text { exported(tab, "{layout} drawing (SVG)").text() }

test "turning the switch off takes the key, and leaves the blocks and the Marks panel" {
  tab = open_sample("Shorebirds of the Mudflats")
  tab.click(each("Print layout", "Phone layout"))
  (words, key, panel) = (on_plate(tab), pair_key(tab), tab.texts(css(".marks-panel")))
  expect tab.is_checked(switch) and key[..2] == ["TELLING THEM APART", "Whimbrel vs. Willet"]
  tab.click(switch)
  expect not tab.is_checked(switch) and not tab.is_visible(hint)
  expect on_plate(tab) + key == words and tab.count(css(".pair-key svg")) == 0
  expect callouts(tab).starts_with("Downcurved bill | unlike B, C")
  expect on_plate(tab).has("WHEN TO LOOK")
  expect tab.texts(css(".verdict")) == ["3 of 3 pairs told apart, with 2 marks."]
  expect tab.texts(css(".marks-panel")) == panel
}

fn height(drawing: Str) -> Int {
  box = (drawing.cut_text(`viewBox="`).1 else panic("there's no viewBox")).cut('"').0
  box.words().list()[3].to_int() else panic("the height isn't whole")
}

// Everything that's drawn on the paper, which is the first shape.
fn contents(drawing: Str) -> Text {
  after_paper = drawing.cut_text("/>").1 else panic("there's no paper")
  after_paper.cut_text("</svg>").0
}

test "six waders close up on a phone, and every bird stays where it was" {
  set_time_limit(120s)
  tab = open_new("Waders", [
    "Whimbrel", "Marbled Godwit", "Willet", "Greater Yellowlegs", "Lesser Yellowlegs",
    "Long-billed Curlew",
  ])
  with_key = svg(tab, "Phone")
  expect height(with_key) == 1451 and pair_key(tab).size == 1 + 2 * 15
  tab.click(switch)
  without = svg(tab, "Phone")
  expect height(without) < 950 and not without.contains("vs.")
  expect without.contains("F. Long-billed Curlew")
  expect contents(with_key).starts_with(contents(without))
}

test "the switch goes for a plate's printout and files, and for no other plate" {
  set_time_limit(120s)
  entry = "Great Egret vs. Snowy Egret"
  tab = open_sample("White Egrets")
  is_on = each(true, false)
  if not is_on { tab.click(switch) }
  for layout in ["Print", "Phone"] {
    drawing = svg(tab, layout)
    expect drawing.contains(entry) == is_on
    expect exported(tab, "{layout} picture (PNG)").body.be32(20) == u32(3 * height(drawing))
  }

  tab.click("Print")
  tab.set_printing(true)
  expect tab.is_visible(entry) == is_on and tab.is_visible("A. Great Egret")
  tab.set_printing(false)

  tab.type("Open a plate", "Hawks at the Feeder")
  expect tab.is_checked(switch) and pair_key(tab).size == 3
  tab.click("New plate")
  expect tab.is_checked(switch)
}

test "the switch is all that changes in what's saved" {
  tab = open_sample("White Egrets")
  tab.click(switch)
  var wanted = first_guide
  wanted.plates[1].shows_key = false
  expect json.try_decode<Guide>(tab.stored(:unsent, "guide") else panic("nothing is saved"))
    == wanted
}

fn ends_with_note(tab: BrowserTab) -> Bool {
  not tab.is_checked(switch) and on_plate(tab).last() == first_guide.plates[2].note
}

test "the switch is one step of Undo, and is kept by a reload and in a backup" {
  set_time_limit(120s)
  tab = open_sample("Hawks at the Feeder")
  tab.click(switch)
  expect ends_with_note(tab)
  tab.click("Undo")
  expect on_plate(tab).last() == "Tail shape: square or notched vs. rounded"
  expect tab.is_checked(switch) and tab.is_disabled("Undo")
  tab.click("Redo")
  expect ends_with_note(tab)
  tab.reload()
  expect ends_with_note(tab)

  other = restored_elsewhere(tab)
  other.type("Open a plate", "Hawks at the Feeder")
  expect ends_with_note(other)
}

test "two plumages keep their callouts without the key" {
  set_time_limit(120s)
  tab = open_new("Mallards", ["Mallard"])
  tab.click("Show plumages of Mallard")
  tab.click(switch)
  expect callouts(tab)
    == [
      "Yellow bill | unlike B | A. Mallard (male) | Anas platyrhynchos",
      "Orange or black bill | unlike A | B. Mallard (female) | Anas platyrhynchos",
    ].join(" | ")
  expect pair_key(tab) == []
}

test "one bird exports the same either way" {
  set_time_limit(120s)
  (tab, layout) = (open_new("Alone", ["Whimbrel"]), each("Print", "Phone"))
  with_key = svg(tab, layout)
  tab.click(switch)
  expect not tab.is_checked(switch) and svg(tab, layout) == with_key
}

test "an unresolved pair is still flagged, on the screen, in the files and in a printout" {
  set_time_limit(120s)
  tab = open_sample("Confusing Flycatchers")
  panel = tab.texts(css(".marks-panel"))
  expect not tab.is_visible(hint)
  tab.click(switch)
  expect pair_key(tab) == ["Alder Flycatcher vs. Willow Flycatcher", unresolved]
  expect tab.is_visible(hint) and tab.texts(css(".marks-panel")) == panel
  for layout in ["Print", "Phone"] {
    drawing = svg(tab, layout)
    expect drawing.contains(unresolved) and not drawing.contains("Eastern Phoebe vs.")
  }

  tab.set_printing(true)
  expect tab.is_visible(unresolved)
}

test "a plate that loses its silhouettes keeps the switch, and says what separates each pair" {
  tab = open_sample("Shorebirds of the Mudflats")
  entries = pair_key(tab)[1..]
  tab.click(switch)
  tab.click("Remove Silhouettes")
  expect pair_key(tab) == entries and tab.is_visible(switch) and tab.is_visible(hint)
  tab.click("Add Comparison")
  expect pair_key(tab) == [] and not tab.is_visible(hint)
}

test "two tabs keep each other's switches" {
  (first, second) = (open_sample("White Egrets"), open_sample("Hawks at the Feeder"))
  first.click(switch)
  second.click(switch)
  first.type("Open a plate", "Hawks at the Feeder")
  second.type("Open a plate", "White Egrets")
  expect ends_with_note(first) and pair_key(second) == []
}
