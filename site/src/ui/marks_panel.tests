import test_tabs { BrowserTab, css, open_tab }
import ../helpers {
  add_bird, callouts, exported, open_flycatchers, open_sample, pair_key, record, record_trait,
  unresolved, verdicts,
}

with test_tabs

fn shown(tab: BrowserTab) -> List<Text> { tab.texts(css(".candidates .is-shown .name")) }

test "each useful trait is listed with the pairs that it separates" {
  tab = open_tab("/")
  expect tab.texts(css(".verdict")) == ["3 of 3 pairs told apart, with 2 marks."]
  expect shown(tab) == ["Bill shape", "Leg color"]
  expect tab.texts(css(".candidates .name")) == [
    "Bill shape", "Leg color", "Face", "Breast pattern", "Cheek color", "Breast color", "Length",
    "Bill length", "Wingspan",
  ]
  expect tab.texts(css(".candidates small"))
    == [2, 2, 2, 1, 2, 1, 2, 2, 2].map(count => "{count} of 3 pairs")
}

test "pinning a trait drops the mark that it makes needless" {
  tab = open_tab("/")
  tab.type("Use Length", "Always")
  expect shown(tab) == ["Leg color", "Length"]
  tab.type("Use Length", "Auto")
  expect shown(tab) == ["Bill shape", "Leg color"]
}

test "a pinned trait that separates no pair is ticked, and only the table shows it" {
  set_time_limit(120s)
  tab = open_tab("/")
  tab.type("Use Bill shape", "Always")
  tab.click("Take off Whimbrel")
  expect tab.texts(css(".verdict")) == ["1 of 1 pair told apart, with 2 marks."]
  expect tab.texts(css(".candidates .is-shown div > *"))
    == ["Bill shape", "0 of 1 pair", "Leg color", "1 of 1 pair"]
  expect callouts(tab)
    == [
      "Gray legs | unlike B | A. Willet | Tringa semipalmata",
      "Yellow legs | unlike A | B. Greater Yellowlegs | Tringa melanoleuca",
    ].join(" | ")

  tab.click("Add Comparison")
  expect tab.texts(css(".block-comparison text")).join(" | ")
    == [
      "MARKS SIDE BY SIDE | Bill shape | Leg color",
      "A. Willet | straight | gray | unlike B",
      "B. Greater Yellowlegs | straight or upturned | yellow | unlike A",
    ].join(" | ")
}

test "leaving out a trait finds another, or else flags the pair and says why" {
  tab = open_tab("/")
  tab.type("Use Bill shape", "Never")
  expect shown(tab) == ["Leg color", "Face"]
  tab.type("Use Leg color", "Never")
  expect tab.texts(css(".verdict")) == ["2 of 3 pairs told apart, with 1 mark."]
  expect tab.is_visible("Leg color would separate them, but it's set to Never.")
  expect pair_key(tab)[5..] == ["Willet vs. Greater Yellowlegs", unresolved]
}

test "an unresolved pair's advice names what isn't recorded, until everything is" {
  set_time_limit(120s)
  tab = open_sample("Confusing Flycatchers")
  expect tab.texts(css(".unresolved p"))
    == ["Not yet recorded for one or both: Bill length. A trait of your own may help too."]
  record(tab, "Alder", "Bill length (mm)", "8-10")
  record(tab, "Willow", "Bill length (mm)", "10-11")
  expect tab.texts(css(".unresolved p"))
    == ["Every trait overlaps. A trait of your own may separate them."]
}

test "taking off one of an unresolved pair clears its flag" {
  tab = open_sample("Confusing Flycatchers")
  expect tab.is_visible("Alder Flycatcher vs. Willow Flycatcher is unresolved.")
  tab.click("Take off Willow Flycatcher")
  expect tab.count(css(".unresolved")) == 0
  tab.click("Take off Alder Flycatcher")
  expect tab.texts(css(".verdict")) == ["It takes two birds to compare."]
}

test "shapes and colors are picked over a measurement, when as few of them will do" {
  set_time_limit(120s)
  tab = open_tab("/")
  tab.click("New plate")
  for name in ["Willet", "Great Egret", "Sharp-shinned Hawk", "Cooper's Hawk", "Alder Flycatcher"] {
    add_bird(tab, name)
  }

  expect tab.texts(css(".verdict")) == ["10 of 10 pairs told apart, with 2 marks."]
  expect shown(tab) == ["Tail shape", "Cheek color"]
  tab.type("Use Cheek color", "Never")
  expect shown(tab) == ["Bill shape", "Length"]
}

test "Marks says that only words are compared beside an own trait of words, and the plate doesn't" {
  set_time_limit(120s)
  tab = open_flycatchers()
  record_trait(tab, "Habitat", "over 3", "4")
  record_trait(tab, "Weight", "12", "15", unit: "g")
  add_bird(tab, "Eastern Phoebe")  // Marks then lists built-in traits too.
  expect verdicts(tab)[0] == "Habitat: over 3 vs. 4"

  remark = "Only its words are compared, so check that they mean different things."
  expect tab.is_visible("Use Weight") and tab.is_visible("Use Wing pattern")
  expect tab.texts(css(".remark")) == [remark]
  expect tab.texts(css(".candidates li:has(.remark) .name")) == ["Habitat"]

  // A PNG is painted from the same layout as the SVG.
  svg = exported(tab, "Print drawing (SVG)").text()
  expect svg.contains("Habitat") and not svg.contains("compared")
  tab.set_printing(true)
  expect not tab.is_visible(remark)
}
