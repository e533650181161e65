// Types two values of an own trait as the form would, and asks whether that tells two birds apart.
import random
import ../../helpers { singing }
import ../bird { separates }
import ../traits { Trait }
import ../values

fn differ(a: Text, b: Text) -> Bool {
  song = Trait { id: "own-1", label: "Song", kind: :free_words, part: none }
  expect separates(song, singing(a), singing(b)) == separates(song, singing(b), singing(a))
  separates(song, singing(a), singing(b))
}

type Digit = Int where 0 <= it <= 9
type Link = hyphen | dash | spaced | word
data Count { from: Digit, to: Digit, link: Link } where from <= to

// Counting in steps of 2.5 gives decimals, and numbers of two lengths.
fn Count.text(self) -> Text {
  (low, high) = (values.tenths_text(@from * 25), values.tenths_text(@to * 25))
  if low == high { low } else { "{low}{["-", "–", " - ", " to "][Int(@link)]}{high}" }
}

test "numbers differ just when no number fits both" (a: Count, b: Count) {
  (before, after) = each(("", ""), ("", " notes"), ("about ", "."))
  fits_both = a.from <= b.to and b.from <= a.to
  expect differ("{before}{a.text()}{after}", "{before}{b.text()}{after}") == not fits_both
}

expect not differ("1-2 bars", "1 bar") and not differ("4", "4.0") and not differ(".5-1", "0.7")
expect differ("2 white bars", "2 buff bars") and differ("1.5", "15")

// Each of these is one number, which can be written in any of these ways.
table Amount | eighths: Int | spellings: Str {
  zero       | 0            | "0;0.0"
  half       | 4            | "1/2;½;0.5;.5;1\u{2044}2"
  most       | 6            | "3/4;¾;0.75"
  one        | 8            | "1;1.0"
  two        | 16           | "2"
  over_two   | 20           | "2 1/2;2½;2 ½;2.5"
  near_three | 23           | "2 7/8;2⅞;2.875"
  three      | 24           | "3"
  twelve     | 96           | "12"
}

fn one_of(choices: Str, edit rng: random.Rng) -> Text {
  parts = choices.split(';').list()
  parts[rng.below(parts.size)]
}

fn quantity(amounts: [Amount], unit: Str, edit rng: random.Rng) -> Text {
  var text = ""
  for amount in amounts {
    if not text.is_empty() {
      text.add(one_of("{unit};", edit rng))
      text.add(one_of("–; - ; to ;-to-; and ; up to about ; … ; × ; ~ ; (rarely ", edit rng))
    }

    text.add(one_of(amount.spellings, edit rng))
  }

  text + unit
}

test "a form covers just its lowest number to its highest, however they're written or joined" {
  set_time_limit(120s)
  var rng = random.new(each(0..1000))
  [a, b] = List.filled_by(2, _ => {
    List.filled_by(1 + rng.below(3), _ => Amount.all[rng.below(Amount.all.size)])
  }) else panic("there are two")

  // Neither is wholly below the other.
  could_meet = a.any(x => b.any(y => x.eighths <= y.eighths))
    and a.any(x => b.any(y => x.eighths >= y.eighths))
  unit = one_of("; kHz;%;mm; notes/sec", edit rng)
  (first, second) = (quantity(a, unit, edit rng), quantity(b, unit, edit rng))
  expect (first, second, differ(first, second)) == (first, second, not could_meet)
}

test "large numbers differ by their sizes, with or without their commas" {
  sizes = [1, 500, 800, 1000, 1500, 12_500, 1_000_000]
  (low, high, other) = (each(sizes), each(sizes), each(sizes))
  ends = [low, high].map(it => if each(true, false) { it.with_commas() } else { "{it}" })
  range = if low == high { ends[0] } else { ends.join("-") }
  unit = each(" m", "m")
  expect differ("up at {range}{unit}", "{other.with_commas()}{unit}")
    == not (min(low, high) <= other <= max(low, high))
}

test "a number that can be read in two ways overlaps what either would" {
  (a, b) = each(
    ("500/800 m", "800 m"),
    ("3/2 s", "1.5 s"),
    ("2/3/4/5 notes", "4 notes"),
    ("2-1/2 s", "2.5 s"),
    ("2-1/2 s", "1 s"),
    ("-10 to 5°", "0°"),
    ("-10 to 5°", "-2°"),
    ("2 kHz -6 kHz", "4 kHz"),
    ("3...5 notes", "4 notes"),
    ("c.5-8 notes", "6 notes"),
    ("1/0", "0.5"),
    ("3 by 3", "3 notes"),
    ("2-4 mm", "3 cm"),
    ("1-{"9".repeat(400)}", "5"),
  )
  expect not differ(a, b)
}

expect not differ("½ s", "a 0.5 s trill") and not differ("2 1/2s", "2½s")

expect differ("1 11/16 in", "1.5 in")
  and differ("3 -5 notes", "1 note")
  and differ("1-2 cm", "15 mm")

test "a range ends with its form, unless the next one can stand for an end of it" {
  expect differ("2 or 6 notes", "4 notes") and differ("2 kHz-3 kHz or 8 kHz", "5 kHz")
  expect not differ("3 to 4 or 6", "5") and not differ("2 or 4 mm to 6 mm", "3 mm")
}

type Word = fee | bee | gray

fn punctuated(words: (Word, Word), style: Int) -> Text {
  (a, b) = (words.0.name, words.1.name)
  [
    "{a} {b}",
    "{a}-{b}",
    "{a}–{b}",
    "{a}{b}",
    "{a} {b}.",
    "“{a} {b}!”",
    "{a} ({b})",
    "{a}’{b}?",
    "{a} {b}…".replace("gray", "grey"),
  ][style]
}

test "words differ by what they are, and not by their punctuation" {
  a = (Word.fee, each(Word.all))
  b = (each(Word.all), Word.gray)
  (first, second) = (each(0..9), each(0..9))

  // A word that's said twice is part of any phrase that has it, unless either is run into one word.
  repeats_a_part = (a.0 == a.1 and b.0 == a.0) or (b.0 == b.1 and a.1 == b.0)
  is_contained = repeats_a_part and first != 3 and second != 3
  expect differ(punctuated(a, first), punctuated(b, second)) == (a != b and not is_contained)
}

expect not differ("black & white", "black-and-white")
expect differ("↑", "↓") and differ("<5", ">5") and differ("white rump", "no white rump")

test "each way of reading a form finds overlaps that the other would miss" {
  (a, b, by_letters) = each(
    ("eye ring", "eyering", true),
    ("wing bars", "wingbar", true),
    ("black&white", "blackandwhite", true),
    ("greyish brown", "grayishbrown", true),
    ("2-6 khz", "4 khz", true),
    ("dry trill", "trill", false),
    ("wings barred", "wing barred", false),
    ("moss", "mos", false),
    ("10%", "10", false),
    ("pale greyish", "grayish", false),
  )
  expect ByLetters(a).overlaps(ByLetters(b)) == by_letters
  expect ByWords(a).overlaps(ByWords(b)) == not by_letters
  expect not differ(a, b)
}

// Neither way finds these, since each has its own rules for a last "s" and for punctuation.
expect differ("wings barred", "wingbarred") and differ("fee·bee", "feebee")

test "a word that two alternatives share belongs to both" {
  typed = each(
    "dark or pale brown",
    "dark, rich or pale brown",
    "dark/pale brown",
    "(dark or pale) brown",
    "dark brown or red",
    "pale or dark brown",
  )
  expect not differ(typed, "dark brown") and not differ(typed, "dark (brown or gray)")
  expect differ(typed, "light brown")

  // Where "dark" is a form by itself, it's part of "dark gray".
  expect differ(typed, "dark gray") == (typed is "dark brown or red" | "pale or dark brown")
}

expect not differ("trill (fast or slow)", "trill (slow)") and not differ("1 or 2 bars", "1 bar")
expect differ("dark brown, pale red", "dark red")

// Each of these is one word, which can be spelled in any of these ways.
table Term | spellings: Str {
  no       | "no No"
  not_     | "not NOT"
  gray     | "gray Grey greys"
  pip      | "pip pips"
  pipit    | "pipit Pipits"
  decimal  | "1.5"
  five     | "5"
}

fn phrases_of(size: Int) -> List<List<Term>> {
  if size == 0 { return [[]] }
  phrases_of(size - 1).flat_map(start => Term.all.map(term => start + [term]))
}

fn written(phrase: [Term], edit rng: random.Rng) -> Text {
  gaps = [" ", "  ", ". ", ": ", "…", " (", "’", "_", " & ", "·"]
  var text = ""
  for term in phrase {
    spellings = term.spellings.words().list()
    if not text.is_empty() { text.add(gaps[rng.below(gaps.size)]) }
    text.add(spellings[rng.below(spellings.size)])
  }

  text + ["", ".", "!"][rng.below(3)]
}

fn spans_a_number_of(phrase: [Term], other: [Term]) -> Bool {
  ends = phrase.filter(term => term is :decimal | :five)
  ends.size >= 2 and ends.any(term => other.has(term))
}

test "a phrase never differs from words that it contains, unless it only puts no or not first" {
  set_time_limit(120s)
  var rng = random.new(1)
  short = each(phrases_of(1) + phrases_of(2))
  for long in phrases_of(each(short.size..=3)) {
    is_contained = short.all(term => long.has(term)) or long.all(term => short.has(term))
    is_denied = long[0] is :no | :not_ and long[1..] == short
    is_covered = spans_a_number_of(short, long) or spans_a_number_of(long, short)
    (a, b) = (written(short, edit rng), written(long, edit rng))
    expect (a, b, differ(a, b)) == (a, b, (is_denied or not is_contained) and not is_covered)
  }
}

test "a phrase that contains any form of another value doesn't differ from it" {
  (a, b) = each(
    ("bog and thicket", "thicket"),
    ("dry trill", "trill"),
    ("4 eggs", "4"),
    ("thicket and bog", "bog and thicket"),
    ("wet alder thicket", "thickets, marsh"),
    ("trill with no buzz", "trill"),
    ("fee-bee", "fee-bee-o"),
    ("black and white", "black"),
    ("dark or pale brown", "dark gray"),
    ("no white rump", "rump"),
    ("no white rump or white", "white rump"),
    ("cooper's", "coopers hawk"),
    ("wet moss", "mos"),
    ("(.5) wide", ".5"),
    ("notes...5", "5"),
    ("bog+thicket", "thicket"),
  )
  expect not differ(a, b)
}

test "phrases still differ if each has a word of its own, or one only denies the other" {
  (a, b) = each(
    ("no white rump", "white rump"),
    ("streaked", "not streaked"),
    ("Not-streaked.", "streaked"),
    ("no white rump", "white rump, white tail"),
    ("dry trill", "wet trill"),
    ("pip", "pipit"),
    ("1.5", "5"),
    (".5", "5"),
    ("fee-bee-o", "fitz-bew"),
    ("S-shaped", "C-shaped"),
    ("over 3", "4"),
    ("May–July", "June"),
  )
  expect differ(a, b)
}

// A form that names one of a bird's features, with these words in front.
data Mention { lead: Text, feature: Text }

fn mentions(edit rng: random.Rng) -> List<Mention> {
  List.filled_by(1 + rng.below(3), _ => Mention {
    lead: one_of(";;;no ;not ;head with no ", edit rng),
    feature: one_of("crest;eye ring;dark cheek patch;mask", edit rng),
  })
}

// Each way in which a reader could take one of these forms.
fn meanings(value: [Mention]) -> List<Mention> {
  var found = List<Mention>(), denials = List<Text>()
  for mention in value {
    found.push(mention)
    if mention.lead.is_empty() {
      for denial in denials { found.push(Mention { ..mention, lead: denial }) }
    } else {
      denials.push(if mention.lead == "not " { "not " } else { "no " })
    }
  }

  found
}

fn says_all_of(long: Mention, short: Mention) -> Bool {
  long.feature == short.feature
    and short.lead.words().list().all(word => long.lead.words().list().has(word))
    and long.lead != "no {short.lead}"
    and long.lead != "not {short.lead}"
}

test "two values differ just if they do whichever later forms a no or a not goes on to" {
  set_time_limit(120s)
  var rng = random.new(each(0..2000))
  (a, b) = (mentions(edit rng), mentions(edit rng))
  could_agree = meanings(a).any(x => meanings(b).any(y => says_all_of(x, y) or says_all_of(y, x)))
  joiner = each(" or ", ", ")
  [first, second] = [a, b].map(value => value.map(it => it.lead + it.feature).join(joiner))
    else panic("there are two")

  expect (first, second, differ(first, second)) == (first, second, not could_agree)
}

expect not differ("eyebrow, no eye ring or eyebrow", "no eyebrow")
expect differ("eyebrow or no eye ring", "no eyebrow")
expect differ("no eye ring, no eyebrow", "eyebrow")

test "either makes no difference to a verdict, wherever it stands" {
  (a, b) = each(
    ("patch on either side", "white patch on one side"),
    ("either-side patch", "white side patch"),
    ("(either bog or thicket)", "wet bog"),
    ("no either spots", "spots"),
    ("either side", "either end"),
    ("dark or either pale brown", "darkbrown"),
  )
  expect differ(a, b) == differ(a.replace("either", ""), b.replace("either", ""))
}

expect differ("neither side", "n side")

test "any text can be read, and overlaps itself" (form: Text, others: List<Text>) {
  expect Phrasing(others + [form]).could_overlap(Phrasing([form]))
}
