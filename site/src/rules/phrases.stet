// Reads the author's own words for what they say, however they're punctuated. They've been through
// `tidy`, so they're in lower case.
import unicode

// What people type when they could have left a field blank. Beside other words, as in "trill or
// unknown", one of these still means that the bird might show anything.
pub const words_for_unknown: List<Text> = [
  "unknown", "not known", "not recorded", "not yet recorded", "don't know", "do not know",
  "not sure", "unsure", "no data", "tbd", "n/a", "?", "-",
]

const unknown_phrases = words_for_unknown.map(word => " {unpunctuated(word)} ")

// "na" has to stand alone, since "na na na" is a song.
pub fn says_unknown(form: Str) -> Bool {
  plain = " {unpunctuated(form)} "
  plain == " na " or unknown_phrases.any(phrase => plain.contains(phrase))
}

const apostrophes = "'’‘ʼ`"
const dashes = "-‐‑‒–—―−"

// Signs such as "+", "<" and "♂" aren't here, since each means something.
const punctuation = dashes + "_.,:;!?/*()[]\"“”„«»…"

fn unpunctuated(form: Str) -> Text {
  var plain = ""
  for character in form.chars {
    if apostrophes.contains("{character}") { continue }
    plain.push_char(if punctuation.contains("{character}") { ' ' } else { character })
  }

  plain.words().list().join(" ")
}

// A list of forms that has been read, so that it can be compared with several others.
pub type Phrasing { readings: List<Reading>, terms: List<List<Text>> }

pub fn Phrasing.new(forms: [Text]) -> Phrasing {
  Phrasing { readings: readings(forms), terms: forms.map(form => terms_in(form)) }
}

// Whether a form in one list could be read as saying the same as a form in the other. A doubtful
// case counts, since a pair that's flagged misleads nobody, and a false mark does.
pub fn Phrasing.could_overlap(self, other: Phrasing) -> Bool {
  @readings.any(a => other.readings.any(b => a.meets(b)))
    or @terms.any(a => other.terms.any(b => one_contains_other(a, b)))
}

// "bog and thicket" overlaps "thicket", but "not streaked" doesn't overlap "streaked".
fn one_contains_other(a: [Text], b: [Text]) -> Bool {
  (has_all(a, b) or has_all(b, a)) and not denies(a, b) and not denies(b, a)
}

fn has_all(whole: [Text], part: [Text]) -> Bool {
  part.all(term => whole.any(other => is_same_term(term, other)))
}

fn denies(denial: [Text], terms: [Text]) -> Bool {
  if denial.size != terms.size + 1 or denial[0] is not "no" | "not" { return false }
  for at, term in terms {
    if not is_same_term(term, denial[at + 1]) { return false }
  }

  true
}

fn is_same_term(a: Str, b: Str) -> Bool {
  a == b or a.strip_suffix("s") == b or b.strip_suffix("s") == a
}

// A form's words, parted by spaces and punctuation. A sign such as "+" is a word by itself.
fn terms_in(form: Str) -> List<Text> {
  characters = " {form.replace("grey", "gray")}  ".chars.list()
  var spaced = ""
  for at in 1..characters.size - 2 {
    (before, character, after) = (characters[at - 1], characters[at], characters[at + 1])
    is_decimal_point =
      character == '.' and after.is_digit() and before != '.' and not unicode.is_letter(before)
    is_apostrophe = apostrophes.contains("{character}")

    // The "s" of "cooper's" is that word's last, and not another word.
    if is_apostrophe and after == 's' and not unicode.is_word_char(characters[at + 2]) { continue }
    if is_decimal_point {
      spaced.add(".")
    } else if is_apostrophe or is_punctuation(character) {
      spaced.add(" ")
    } else if unicode.is_punctuation_or_symbol(character) {
      spaced.add(" {character} ")
    } else {
      spaced.push_char(character)
    }
  }

  words_in(spaced).map(word => "{word}")
}

fn is_punctuation(character: Char) -> Bool {
  dashes.contains("{character}") or unicode.category(character).label.starts_with("P")
}

// A number by itself has equal ends.
data Span { low: F64, high: F64 }
data Reading { letters: Text, numbers: List<Span> }

fn Reading.meets(self, other: Reading) -> Bool {
  self == other or @has_range_over(other) or other.has_range_over(self)
}

fn Reading.has_range_over(self, other: Reading) -> Bool {
  @numbers.any(a => a.low < a.high and other.numbers.any(b => a.low <= b.high and b.low <= a.high))
}

// A short form may share words with a longer neighbor. So "dark or pale brown" is also read as
// "dark brown", and "dark brown or red" as "dark red".
fn readings(forms: [Text]) -> List<Reading> {
  var found = forms.map(form => read(form))
  for at, form in forms {
    size = words_in(form).size
    if forms[at..].first_where(it => words_in(it).size > size) is some(next) {
      found.push(read("{form} {words_in(next)[size..].join(" ")}"))
    }

    if forms[..at].last_where(it => words_in(it).size > size) is some(previous) {
      words = words_in(previous)
      found.push(read("{words[..words.size - size].join(" ")} {form}"))
    }
  }

  found
}

fn words_in(form: Str) -> List<Str> { form.words().list() }

fn read(form: Str) -> Reading {
  var letters = ""
  for character in unpunctuated(form).replace("&", "and").replace("grey", "gray").chars {
    if character is not ' ' | '0'..='9' { letters.push_char(character) }
  }

  // A last "s" may only be a plural, as in "1 or 2 bars".
  Reading { letters: letters.strip_suffix("s") else letters[..], numbers: numbers_in(form) }
}

const numeral = ascii_set("0123456789.")

fn numbers_in(form: Str) -> List<Span> {
  var spans = List<Span>(), at = 0
  while form.bytes[at..].find_in(numeral) is some(gap) {
    (between, end) = (form[at..at + gap].trim(), form.bytes.skip(at + gap, numeral))
    digits = form[at + gap..end]
    at = end
    if digits == "." { continue }
    number = "0{digits.strip_suffix(".") else digits}".to_float() else continue
    is_joined = between == "to" or (not between.is_empty() and dashes.contains(between))
    if is_joined and edit spans.last() is some(span) {
      span = Span { low: min(span.low, number), high: max(span.high, number) }
    } else {
      spans.push(Span { low: number, high: number })
    }
  }

  spans
}
