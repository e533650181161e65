// Alder and Willow Flycatcher, alone on their plate, with a song typed for each.
import test_tabs { BrowserTab, css, open_tab }
import ../helpers { open_guide, restore_from, unresolved, verdicts }
import ../samples/sample_birds
import ../samples/sample_guide { first_guide }

with test_tabs

fn song_field() -> Text { css("input[aria-label='Song']") }

fn open_flycatchers() -> BrowserTab {
  var book = first_guide
  book.add_trait("Song", :free_words, none)
  book.plates.retain(plate => plate.title == "Confusing Flycatchers")
  book.plates[0].remove_bird(sample_birds.named("Eastern Phoebe").whole().id)
  open_guide(book)
}

fn with_songs(alder: Str, willow: Str) -> BrowserTab {
  tab = open_flycatchers()
  for (bird, song) in [("Alder", alder), ("Willow", willow)] {
    tab.click("Edit {bird} Flycatcher")
    tab.type(song_field(), song)
    tab.click("Save species")
    expect not tab.is_visible("Save species")
  }

  tab
}

test "a range isn't a mark against a number or a range that it overlaps" {
  set_time_limit(120s)
  (alder, willow) = each(
    ("2 kHz-6 kHz", "4 kHz-8 kHz"),
    ("3 mm to 5 mm", "4 mm"),
    ("10%-30%", "20%"),
    ("1st-3rd year", "2nd year"),
    ("3-to-5 notes", "4 notes"),
    ("between 3 and 5 notes", "4 notes"),
    ("2½-3½ s", "3.2 s"),
    ("2 1/2-3 s", "2.7 s"),
    ("1/2-1 s", "0.75 s"),
  )
  expect verdicts(with_songs(alder, willow)) == [unresolved]
}

test "a range is a mark against one that it doesn't reach" {
  set_time_limit(120s)
  (alder, willow) = each(("2 kHz-3 kHz", "4 kHz-8 kHz"), ("2½-3½ s", "4 s"), ("1/2-1 s", "1.5 s"))
  expect verdicts(with_songs(alder, willow))
    == ["Song: {alder.lower_ascii()} vs. {willow.lower_ascii()}"]
}

// Expects the key to say this now, after a reload, and in another browser after a restore.
fn expect_lasting(tab: BrowserTab, verdict: Str) {
  expect verdicts(tab) == [verdict]
  tab.reload()
  expect verdicts(tab) == [verdict]
  tab.click("Backup")
  tab.click("Save a backup")

  other = open_tab("/", browser: "phone")
  restore_from(other, tab.downloads()[0].body)
  other.click("Replace")
  expect verdicts(other) == [verdict]
}

test "either is printed where it was typed, unless it only leads up to an or" {
  set_time_limit(120s)
  (alder, willow, verdict) = each(
    ("white patch on either side", "plain", "Song: white patch on either side vs. plain"),
    ("either bog or thicket", "marsh", "Song: bog or thicket vs. marsh"),
    ("Spots either white or buff", "large white spots", unresolved[..]),
  )
  expect_lasting(with_songs(alder, willow), verdict)
}

fn chips(tab: BrowserTab) -> List<Text> {
  tab.texts(css(".field:has(input[aria-label='Song']) .chip > :first-child"))
}

test "an or that would be a form is refused, and stays in the field to be mended" {
  set_time_limit(120s)
  tab = open_flycatchers()
  saved = tab.stored(:unsent, "guide")
  tab.click("Edit Alder Flycatcher")
  typed = each("WA, OR, CA", "OR, ID", "WA, OR", "OR")
  tab.type(song_field(), typed)
  if each(true, false) { tab.press("enter") }
  tab.click("Save species")
  expect tab.is_visible("Not saved. Mend the fields marked in red.")
  expect tab.has_text(css(".field .danger"), "spell it out")
  expect tab.value(song_field()) == typed and tab.stored(:unsent, "guide") == saved

  tab.type(song_field(), "WA, Oregon")
  tab.click("Save species")
  tab.click("Edit Alder Flycatcher")
  expect chips(tab) == ["wa", "oregon"]
}

test "an or may follow a comma" {
  set_time_limit(120s)
  tab = with_songs("Bog, or thicket", "marsh")
  tab.click("Edit Alder Flycatcher")
  expect chips(tab) == ["bog", "thicket"]
}
