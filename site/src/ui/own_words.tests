// Alder and Willow Flycatcher, alone on their plate, with a song typed for each.
import test_tabs { BrowserTab, css, role }
import ../helpers {
  add_plumage, add_trait, open_flycatchers, restored_elsewhere, set_source, unresolved, verdicts,
  with_songs, words_field,
}

with test_tabs

test "a range isn't a mark against a number or a range that it overlaps" {
  set_time_limit(120s)
  (alder, willow) = each(
    ("2 kHz-6 kHz", "4 kHz-8 kHz"),
    ("3 mm to 5 mm", "4 mm"),
    ("10%-30%", "20%"),
    ("1st-3rd year", "2nd year"),
    ("3-to-5 notes", "4 notes"),
    ("between 3 and 5 notes", "4 notes"),
    ("2½-3½ s", "3.2 s"),
    ("2 1/2-3 s", "2.7 s"),
    ("1/2-1 s", "0.75 s"),
  )
  expect verdicts(with_songs(alder, willow)) == [unresolved]
}

test "a range is a mark against one that it doesn't reach" {
  set_time_limit(120s)
  (alder, willow) = each(("2 kHz-3 kHz", "4 kHz-8 kHz"), ("2½-3½ s", "4 s"), ("1/2-1 s", "1.5 s"))
  expect verdicts(with_songs(alder, willow))
    == ["Song: {alder.lower_ascii()} vs. {willow.lower_ascii()}"]
}

// Expects the key to say this now, after a reload, and in another browser after a restore.
fn expect_lasting(tab: BrowserTab, verdict: Str) {
  expect verdicts(tab) == [verdict]
  tab.reload()
  expect verdicts(tab) == [verdict]
  other = restored_elsewhere(tab)
  other.type("Open a plate", "Confusing Flycatchers")
  expect verdicts(other) == [verdict]
}

test "either is printed where it was typed, unless it only leads up to an or" {
  set_time_limit(120s)
  (alder, willow, verdict) = each(
    ("white patch on either side", "plain", "Song: white patch on either side vs. plain"),
    ("either bog or thicket", "marsh", "Song: bog or thicket vs. marsh"),
    ("Spots either white or buff", "large white spots", unresolved[..]),
  )
  expect_lasting(with_songs(alder, willow), verdict)
}

fn chips(tab: BrowserTab) -> List<Text> {
  tab.texts(css(".field:has(input[aria-label='Song']) .chip > :first-child"))
}

test "an or that would be a form is refused, and stays in the field to be mended" {
  set_time_limit(120s)
  tab = open_flycatchers()
  add_trait(tab, "Song")
  saved = tab.stored(:unsent, "guide")
  tab.click("Edit Alder Flycatcher")
  typed = each("WA, OR, CA", "OR, ID", "WA, OR", "OR")
  tab.type(words_field("Song"), typed)
  if each(true, false) { tab.press("enter") }
  tab.click("Save species")
  expect tab.is_visible("Not saved. Mend the fields marked in red.")
  expect tab.has_text(css(".field .danger"), "spell the word out")
  expect tab.value(words_field("Song")) == typed and tab.stored(:unsent, "guide") == saved

  tab.type(words_field("Song"), "WA, Oregon")
  tab.click("Save species")
  tab.click("Edit Alder Flycatcher")
  expect chips(tab) == ["wa", "oregon"]
}

test "an or may follow a comma" {
  set_time_limit(120s)
  tab = with_songs("Bog, or thicket", "marsh")
  tab.click("Edit Alder Flycatcher")
  expect chips(tab) == ["bog", "thicket"]
}

fn open_alder() -> BrowserTab {
  tab = open_flycatchers()
  add_trait(tab, "Song")
  tab.click("Edit Alder Flycatcher")
  tab.focus(words_field("Song"))
  tab
}

fn enter(tab: BrowserTab, text: Str) {
  tab.type(words_field("Song"), text)
  tab.press("enter")
}

fn press_keys(tab: BrowserTab, text: Str) {
  for character in text.chars {
    tab.press(if character == ' ' { "space" } else { "{character}" })
  }
}

test "a value that's typed a key at a time is read whole, and isn't refused halfway" {
  set_time_limit(120s)
  tab = open_alder()
  press_keys(tab, "either bog, or")
  expect not tab.is_visible(css(".field .danger"))
  press_keys(tab, " fen")
  tab.press("enter")
  expect chips(tab) == ["bog", "fen"] and tab.value(words_field("Song")) == ""
}

test "a form is corrected in its place, and Escape puts it back" {
  set_time_limit(120s)
  tab = open_alder()
  enter(tab, "bog, fen, moor")
  tab.click("Correct: fen")
  expect tab.value(words_field("Song")) == "fen" and chips(tab) == ["bog", "moor"]
  enter(tab, "marsh or heath")
  expect chips(tab) == ["bog", "marsh", "heath", "moor"]

  tab.press("backspace")
  expect tab.value(words_field("Song")) == "moor"
  tab.press("escape")
  tab.click("Remove: marsh")
  expect chips(tab) == ["bog", "heath", "moor"] and tab.value(words_field("Song")) == ""
}

test "refused text outlasts a click on a chip and a look at another plumage" {
  set_time_limit(120s)
  tab = open_alder()
  add_plumage(tab, "juvenile")
  set_source(tab, "juvenile", "Song", "Its own")
  enter(tab, "CA")
  enter(tab, "WA, OR")
  expect tab.is_visible(css(".field .danger"))
  tab.click("Correct: ca")
  tab.click(role(:tab, "adult"))
  tab.click("Save species")
  expect chips(tab) == ["ca"] and tab.value(words_field("Song")) == "WA, OR"

  tab.type("Song in this plumage", "Unknown")
  tab.type("Song in this plumage", "Its own")
  expect chips(tab) == [] and tab.value(words_field("Song")) == ""
}

test "another bird's words are offered for the form that's being typed" {
  set_time_limit(120s)
  tab = with_songs("buzz", "dry trill")
  tab.click("Edit Alder Flycatcher")
  tab.type(words_field("Song"), "pip, tri")
  tab.click(role(:option, "dry trill"))
  expect chips(tab) == ["buzz", "pip", "dry trill"]
}

test "each line of a pasted list is a form" {
  set_time_limit(120s)
  tab = open_alder()
  tab.paste(words_field("Song"), "bog\r\nwet thicket\tfen\n")
  tab.press("enter")
  expect chips(tab) == ["bog", "wet thicket", "fen"]
}

test "leaving the field makes its chips, and doesn't move Save species away from a click" {
  set_time_limit(120s)
  tab = open_alder()
  tab.resize(1280, 1600)
  tab.type(words_field("Song"), "bog, fen")
  tab.click("Scientific name")
  expect chips(tab) == ["bog", "fen"]

  tab.type(words_field("Song"), "moor, heath, wet thicket, dry scrub, alder swamp, willow swamp")
  tab.hover("Save species")
  tab.pointer_down()
  tab.pointer_up()
  expect not tab.is_visible("Save species")
}

test "a thousands comma is printed as it was typed" {
  set_time_limit(120s)
  expect_lasting(with_songs("1,000 m", "2,000 m"), "Song: 1,000 m vs. 2,000 m")
}

test "a thousands comma makes no mark, and any other comma starts a form" {
  set_time_limit(120s)
  (alder, willow) = each(("1,000 m", "1000 m"), ("500-1,500 m", "800 m"), ("3,4 eggs", "4 eggs"))
  expect verdicts(with_songs(alder, willow)) == [unresolved]
}

test "a thousands comma outlasts being typed a key at a time, and being corrected" {
  set_time_limit(120s)
  tab = open_alder()
  press_keys(tab, "1,000 m,3,4")
  tab.press("enter")
  tab.click("Correct: 1,000 m")
  press_keys(tab, " up")
  tab.press("enter")
  expect chips(tab) == ["1,000 m up", "3", "4"]
}

test "a no may go on to the later forms, and is printed just once" {
  set_time_limit(120s)
  (alder, willow, is_mark) = each(
    ("no eye ring or eyebrow", "no eyebrow", false),
    ("no eye ring or eyebrow", "eyebrow", false),
    ("wings with no bars or spots", "no spots", false),
    ("no eye ring or eyebrow", "eye ring", true),
    ("No white rump", "white rump", true),
  )
  verdict: Text = if is_mark { "Song: {alder.lower_ascii()} vs. {willow}" } else { unresolved }
  expect verdicts(with_songs(alder, willow)) == [verdict]
}
