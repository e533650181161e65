import test_tabs { css, open_tab, role }
import ./helpers {
  add_bird, callouts, chosen_birds, exported, lines_in, open_sample, pair_key, record_trait, title,
  unresolved, verdicts,
}

with test_tabs

test "the example in README.md runs as it's shown" {
  set_time_limit(120s)
  tab = open_tab("/")
  tab.click("New plate")
  tab.type("Title", "Two Flycatchers")
  for name in ["Alder", "Willow"] {
    tab.type("Add a bird", name)
    tab.press("enter")
  }

  expect verdicts(tab) == [unresolved]
  record_trait(tab, "Song", "fee-bee-o", "fitz-bew")
  file = exported(tab, "Print drawing (SVG)")
  expect file.name == "Two Flycatchers (print).svg"
  expect lines_in(file.text()).join(" | ")
    == [
      "Two Flycatchers | TO ONE SCALE | 5 cm",
      "A. Alder Flycatcher | Empidonax alnorum | Song: fee-bee-o | unlike B",
      "B. Willow Flycatcher | Empidonax traillii | Song: fitz-bew | unlike A",
      "TELLING THEM APART | Alder Flycatcher vs. Willow Flycatcher | Song: fee-bee-o vs. fitz-bew",
    ].join(" | ")
}

test "the first plate tells three shorebirds apart by two marks" {
  tab = open_tab("/")
  expect callouts(tab)
    == [
      "Downcurved bill | unlike B, C | Gray legs | unlike C | A. Whimbrel | Numenius phaeopus",
      "Straight bill | unlike A | Gray legs | unlike C | B. Willet | Tringa semipalmata",
      "Straight or upturned bill | unlike A | Yellow legs | unlike A, B",
      "C. Greater Yellowlegs | Tringa melanoleuca",
    ].join(" | ")
  expect pair_key(tab) == [
    "TELLING THEM APART",
    "Whimbrel vs. Willet",
    "Bill shape: downcurved vs. straight",
    "Whimbrel vs. Greater Yellowlegs",
    "Bill shape: downcurved vs. straight or upturned",
    "Willet vs. Greater Yellowlegs",
    "Leg color: gray vs. yellow",
  ]
}

test "adding a bird updates the callouts, and taking it off puts them back" {
  tab = open_tab("/")
  before = callouts(tab)
  add_bird(tab, "Lesser Yellowlegs")
  expect callouts(tab).ends_with(
    "Yellow legs | unlike A, B | D. Lesser Yellowlegs | Tringa flavipes | Length: 23–27 cm | unlike A, B, C"
  )
  expect pair_key(tab)[11..]
    == ["Greater Yellowlegs vs. Lesser Yellowlegs", "Length: 29–33 cm vs. 23–27 cm"]
  tab.click("Take off Lesser Yellowlegs")
  expect callouts(tab) == before
}

test "a pair that nothing separates is flagged" {
  tab = open_sample("Confusing Flycatchers")
  expect pair_key(tab)[5..] == ["Alder Flycatcher vs. Willow Flycatcher", unresolved]
}

test "a new plate is still open after a reload" {
  tab = open_tab("/")
  tab.click("New plate")
  expect title(tab) == "Untitled plate"
  expect tab.is_visible("Choose two or more birds, and they'll be drawn here.")
  tab.type("Title", "Terns")
  add_bird(tab, "Least Tern")
  tab.reload()
  expect title(tab) == "Terns" and chosen_birds(tab) == ["A. Least Tern"]
}

test "every screen fits a phone" {
  set_time_limit(120s)
  tab = open_tab("/")
  tab.resize(360, 740)
  for screen in ["Traits", "Species", "Plates"] {
    tab.click(role(:tab, screen))
    expect not tab.overflows_horizontally(css("html"))
  }

  tab.click("Edit Willet")
  expect not tab.overflows_horizontally(css("dialog"))
}

test "as the browser draws them, the birds measure their recorded sizes against the scale bar" {
  set_time_limit(120s)
  tab = open_sample("Hawks at the Feeder")
  tab.click(each("Print layout", "Phone layout"))
  bars = tab.bounding_boxes(css("[aria-label='Scale bar, 20 cm']"))
  expect bars.size == 2 and (bars[0].width - bars[1].width).abs() < 0.1

  // These are the middles of the recorded ranges. A box includes the outline, hence the 3%.
  centimeter = bars[0].width / 20.0
  for (name, length, span) in [("Sharp-shinned", 29.0, 55.5), ("Cooper", 41.0, 76.0)] {
    [perched, flying] =
      tab.bounding_boxes(css(".paper g[aria-label^={name}]")) else panic("a bird is missing")
    expect (flying.width / centimeter / span - 1.0).abs() < 0.03
    expect (flying.height / centimeter / length - 1.0).abs() < 0.03

    // A hawk's posture is 101 tall for a length of 108.5.
    expect (perched.height / centimeter / length - 0.93).abs() < 0.03
  }
}

test "random use never breaks the page" {
  set_time_limit(180s)
  open_tab("/").run_random_steps(40)
}
