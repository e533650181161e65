// What a plate makes of the author's own words, once they've been typed for the two flycatchers.
import test_tabs { BrowserTab }
import ../helpers {
  open_flycatchers, record, record_trait, restored_elsewhere, unresolved, verdicts, with_songs,
  words_field,
}

with test_tabs

test "a bird that has either of two songs isn't told from one that has one of them" {
  set_time_limit(120s)
  tab = with_songs(each("buzz or trill", "buzz, trill"), "trill")
  expect verdicts(tab) == [unresolved]
  tab.click("Undo")
  record(tab, "Willow", words_field("Song"), "whistle")
  expect verdicts(tab) == ["Song: buzz or trill vs. whistle"]
}

test "a song that the author doesn't know tells no birds apart, whichever apostrophe he types" {
  set_time_limit(120s)
  expect verdicts(with_songs("Don’t know", "fitz-bew")) == [unresolved]
}

test "values that overlap aren't a mark just because they're written differently" {
  set_time_limit(120s)
  (alder, willow) =
    each(("3-5 notes", "4-6 notes"), ("Trill.", "trill"), ("slow or fast trill", "slow trill"))
  expect verdicts(with_songs(alder, willow)) == [unresolved]
}

test "a phrase isn't a mark against its own part, since a bird in a thicket could be either" {
  set_time_limit(120s)
  tab = open_flycatchers()
  record_trait(tab, "Habitat", "bog and thicket", "thicket")
  expect verdicts(tab) == [unresolved]
}

test "a range isn't a mark against a number or a range that it overlaps" {
  set_time_limit(120s)
  (alder, willow) = each(
    ("2 kHz-6 kHz", "4 kHz-8 kHz"),
    ("3 mm to 5 mm", "4 mm"),
    ("10%-30%", "20%"),
    ("1st-3rd year", "2nd year"),
    ("3-to-5 notes", "4 notes"),
    ("between 3 and 5 notes", "4 notes"),
    ("2½-3½ s", "3.2 s"),
    ("2 1/2-3 s", "2.7 s"),
    ("1/2-1 s", "0.75 s"),
  )
  expect verdicts(with_songs(alder, willow)) == [unresolved]
}

test "a range is a mark against one that it doesn't reach" {
  set_time_limit(120s)
  (alder, willow) = each(("2 kHz-3 kHz", "4 kHz-8 kHz"), ("2½-3½ s", "4 s"), ("1/2-1 s", "1.5 s"))
  expect verdicts(with_songs(alder, willow))
    == ["Song: {alder.lower_ascii()} vs. {willow.lower_ascii()}"]
}

// Expects the key to say this now, after a reload, and in another browser after a restore.
fn expect_lasting(tab: BrowserTab, verdict: Str) {
  expect verdicts(tab) == [verdict]
  tab.reload()
  expect verdicts(tab) == [verdict]
  other = restored_elsewhere(tab)
  other.type("Open a plate", "Confusing Flycatchers")
  expect verdicts(other) == [verdict]
}

test "either is printed where it was typed, unless it only leads up to an or" {
  set_time_limit(120s)
  (alder, willow, verdict) = each(
    ("white patch on either side", "plain", "Song: white patch on either side vs. plain"),
    ("either bog or thicket", "marsh", "Song: bog or thicket vs. marsh"),
    ("Spots either white or buff", "large white spots", unresolved[..]),
  )
  expect_lasting(with_songs(alder, willow), verdict)
}

test "a thousands comma is printed as it was typed" {
  set_time_limit(120s)
  expect_lasting(with_songs("1,000 m", "2,000 m"), "Song: 1,000 m vs. 2,000 m")
}

test "a thousands comma makes no mark, and any other comma starts a form" {
  set_time_limit(120s)
  (alder, willow) = each(("1,000 m", "1000 m"), ("500-1,500 m", "800 m"), ("3,4 eggs", "4 eggs"))
  expect verdicts(with_songs(alder, willow)) == [unresolved]
}

test "a no may go on to the later forms, and is printed just once" {
  set_time_limit(120s)
  (alder, willow, is_mark) = each(
    ("no eye ring or eyebrow", "no eyebrow", false),
    ("no eye ring or eyebrow", "eyebrow", false),
    ("wings with no bars or spots", "no spots", false),
    ("no eye ring or eyebrow", "eye ring", true),
    ("No white rump", "white rump", true),
  )
  verdict: Text = if is_mark { "Song: {alder.lower_ascii()} vs. {willow}" } else { unresolved }
  expect verdicts(with_songs(alder, willow)) == [verdict]
}

test "a spelling, a space, a list or a without doesn't make a mark" {
  set_time_limit(120s)
  (alder, willow) = each(
    ("greyish", "grayish"),
    ("4mm", "4 mm"),
    ("100, 200", "200"),
    ("without eye ring", "eye ring"),
  )
  expect verdicts(with_songs(alder, willow)) == [unresolved]
}

test "grey is respelled only as a whole word, and an or between two words always joins them" {
  set_time_limit(120s)
  (alder, willow, verdict) = each(
    ("Grey.", "buff", "Song: grey. vs. buff"),
    ("WA, OR coast", "ID", "Song: wa or coast vs. id"),
  )
  expect verdicts(with_songs(alder, willow)) == [verdict]
}

test "a word or a number is taken whole, and only the listed ways of saying unknown count" {
  set_time_limit(120s)
  (alder, willow) =
    each(("4mm", "4"), ("3/4 eggs", "4 eggs"), ("100,200", "200"), ("not yet known", "fitz-bew"))
  expect verdicts(with_songs(alder, willow)) == ["Song: {alder} vs. {willow}"]
}
