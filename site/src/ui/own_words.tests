// Alder and Willow Flycatcher, alone on their plate, with a song typed for each.
import test_tabs { BrowserTab, css }
import ../helpers { open_guide, unresolved, verdicts }
import ../samples/sample_birds
import ../samples/sample_guide { first_guide }

with test_tabs

fn song_field() -> Text { css("input[aria-label='Song']") }

fn open_flycatchers() -> BrowserTab {
  var book = first_guide
  book.add_trait("Song", :free_words, none)
  book.plates.retain(plate => plate.title == "Confusing Flycatchers")
  book.plates[0].remove_bird(sample_birds.named("Eastern Phoebe").whole().id)
  open_guide(book)
}

fn with_songs(alder: Str, willow: Str) -> BrowserTab {
  tab = open_flycatchers()
  for (bird, song) in [("Alder", alder), ("Willow", willow)] {
    tab.click("Edit {bird} Flycatcher")
    tab.type(song_field(), song)
    tab.click("Save species")
    expect not tab.is_visible("Save species")
  }

  tab
}

test "a range isn't a mark against a number or a range that it overlaps" {
  set_time_limit(120s)
  (alder, willow) = each(
    ("2 kHz-6 kHz", "4 kHz-8 kHz"),
    ("3 mm to 5 mm", "4 mm"),
    ("10%-30%", "20%"),
    ("1st-3rd year", "2nd year"),
    ("3-to-5 notes", "4 notes"),
    ("between 3 and 5 notes", "4 notes"),
    ("2½-3½ s", "3.2 s"),
    ("2 1/2-3 s", "2.7 s"),
    ("1/2-1 s", "0.75 s"),
  )
  expect verdicts(with_songs(alder, willow)) == [unresolved]
}

test "a range is a mark against one that it doesn't reach" {
  set_time_limit(120s)
  (alder, willow) = each(("2 kHz-3 kHz", "4 kHz-8 kHz"), ("2½-3½ s", "4 s"), ("1/2-1 s", "1.5 s"))
  expect verdicts(with_songs(alder, willow))
    == ["Song: {alder.lower_ascii()} vs. {willow.lower_ascii()}"]
}
