import test_tabs { BrowserTab, css, open_tab, role }
import ../helpers { callouts, chosen_birds, pair_key, unresolved, verdicts, words_field }

with test_tabs

test "a new species goes on the plate with its size, season and marks" {
  tab = open_tab("/")
  tab.click("New species")
  tab.type("Name", "Dunlin")
  tab.type("Length (cm)", "16 to 22")
  for month in ["Jan: absent", "Feb: absent", "Feb: common"] { tab.click(month) }
  tab.type(words_field("Leg color"), "bla")
  tab.click(role(:option, "black"))
  tab.click("Save species")
  expect callouts(tab).ends_with("Black legs | unlike A, B, C | D. Dunlin")
  expect tab.count(css(".paper [aria-label='Dunlin: Jan–Feb'] polygon")) == 2
}

test "a species with nothing recorded isn't drawn, and is told from no other" {
  tab = open_tab("/")
  tab.click("New species")
  tab.type("Name", "Mystery")
  tab.click("Save species")
  expect callouts(tab).ends_with("Not drawn, since its length isn't recorded | D. Mystery")
  expect verdicts(tab).count(verdict => verdict == unresolved) == 3
  expect tab.texts(css(".unresolved p"))[0]
    .starts_with("Not yet recorded for one or both: Bill shape, Bill color, Leg color and")
}

test "a record that comes to overlap another stops being a mark" {
  tab = open_tab("/")
  tab.click("Edit Willet")
  tab.type(words_field("Leg color"), "yel")
  tab.click(role(:option, "yellow"))
  tab.click("Save species")
  expect verdicts(tab)[2] == unresolved
  tab.click(css(".unresolved button", text: "Open Willet"))
  tab.type("Length (cm)", "33.1-41")
  tab.click("Save species")
  expect verdicts(tab)[2] == "Length: 33.1–41 cm vs. 29–33 cm"
}

test "a record opens with its measurements, and saving it untouched changes nothing" {
  tab = open_tab("/")
  tab.click("Edit Willet")
  fields = ["Length (cm)", "Bill length (mm)", "Wingspan (cm)"]
  expect fields.map(field => tab.value(field)) == ["33–41", "50–67", "60–70"]
  tab.click("Save species")
  expect not tab.is_visible("Save species") and tab.is_disabled("Undo")
}

test "mistakes are explained, and nothing is saved" {
  tab = open_tab("/")
  tab.click("New species")
  tab.click("Save species")
  expect tab.is_visible("Give the species a name.")
  tab.type("Name", "willet ")
  expect tab.is_visible("Another species has this name.")
  tab.type("Name", "Dunlin")
  tab.type("Length (cm)", "22-16")
  tab.click("Save species")
  expect tab.is_visible("The larger number is first. Put the smaller number first.")
  tab.click("Cancel")
  tab.click("Discard")
  expect chosen_birds(tab).size == 3 and tab.is_disabled("Undo")
}

test "Escape asks before it throws away a half-filled form" {
  tab = open_tab("/")
  tab.click("New species")
  tab.press("escape")
  expect not tab.is_visible("Save species")
  tab.click("New species")
  tab.type("Name", "Dun")
  tab.press("escape")
  tab.click("Keep editing")
  expect tab.value("Name") == "Dun"
}

test "a deleted species leaves its plate, and Undo puts it back in its place" {
  tab = open_tab("/")
  tab.click("Edit Willet")
  tab.click("Delete species")
  expect chosen_birds(tab) == ["A. Whimbrel", "B. Greater Yellowlegs"]
  tab.click("Undo")
  expect chosen_birds(tab) == ["A. Whimbrel", "B. Willet", "C. Greater Yellowlegs"]
}

test "a choice that's typed in full is kept, with or without Enter" {
  tab = open_tab("/")
  tab.click("Edit Whimbrel")
  tab.type(words_field("Leg color"), "blue")
  if each(true, false) { tab.press("enter") }
  tab.click("Save species")
  expect callouts(tab).contains("Gray or blue legs | unlike C")
}

test "grey is gray, and so overlaps it" {
  set_time_limit(120s)
  tab = open_tab("/")
  tab.click("Edit Greater Yellowlegs")
  tab.type(words_field("Leg color"), "grey")
  if each(true, false) { tab.press("enter") }
  tab.click("Save species")
  expect pair_key(tab)[5..] == ["Willet vs. Greater Yellowlegs", unresolved]
}

test "a species isn't saved without a color that was typed but not understood" {
  set_time_limit(120s)
  tab = open_tab("/")
  tab.click("Edit Greater Yellowlegs")
  tab.type(words_field("Leg color"), "slate")
  if each(true, false) { tab.press("enter") }
  tab.click("Save species")
  expect tab.is_visible("Not saved. Mend the fields marked in red.")
  expect tab.has_text(css(".field .danger"), "Replace “slate” with one of these: black, gray,")
  expect tab.stored(:unsent, "guide") is none

  tab.click("Remove: slate")
  tab.type(words_field("Leg color"), "orange")
  tab.click("Save species")
  expect verdicts(tab)[2] == "Leg color: gray vs. yellow or orange"
  expect tab.stored(:unsent, "guide") is not none
}

test "Enter completes a choice that's half typed" {
  tab = open_tab("/")
  tab.click("Edit Whimbrel")
  tab.type(words_field("Leg color"), "blu")
  tab.press("enter")
  tab.click("Save species")
  expect callouts(tab).contains("Gray or blue legs | unlike C")
}

test "the browser asks before it leaves a half-filled form, and at no other time" {
  tab = open_tab("/")
  tab.click("Edit Willet")
  (is_changed, is_saved) = each((true, false), (true, true), (false, false))
  if is_changed { tab.type("Length (cm)", "30-45") }
  if is_saved { tab.click("Save species") }
  tab.reload()
  expect tab.browser_messages() == if is_changed and not is_saved { ["Leave site?"] } else { [] }
}

fn measurement_problem(tab: BrowserTab, field: Str, typed: Str) -> Text {
  tab.type(field, typed)
  tab.click("Save species")
  [problem] = tab.texts(css(".field .danger")) else panic("one field should be marked")
  problem
}

test "five different mistakes in a length get five different messages" {
  tab = open_tab("/")
  tab.click("Edit Willet")
  problems = ["5.75", "14 cm", "18-14", "0-2", "99999999"].map(
    typed => measurement_problem(tab, "Length (cm)", typed)
  )
  expect Set.of(problems).size == 5
}

// A message names a mistake by its `sign`. Each example has just that one mistake.
table Mistake    | sign: Str        | examples: Str {
  second_decimal | "one decimal"    | "5.75;1,200;3-5.75;3.25 to 6;5.50"
  other_text     | "other text"     | "14 cm;14.5 cm;14.5cm-18;long;-3;14-;1-2-3;1.2.3;.5"
  larger_first   | "smaller number" | "18-14;5.1 to 5;100–99.9"
  zero           | "above zero"     | "0;0-2;0.0;00 to 0,4"
  too_large      | "too large"      | "99999999;1000000;3-1000000.5;99999999999999999999"
}

test "a refusal names its own reason and no other, in each built-in measurement" {
  set_time_limit(120s)
  tab = open_tab("/")
  tab.click("New species")
  tab.type("Name", "Dunlin")
  field = each("Length (cm)", "Bill length (mm)", "Wingspan (cm)")
  mistake = each(Mistake.all)
  for typed in mistake.examples.split(';') {
    problem = measurement_problem(tab, field, typed)
    expect (typed, Mistake.all.filter(it => problem.contains(it.sign))) == (typed, [mistake])
  }

  expect tab.stored(:unsent, "guide") is none
}
