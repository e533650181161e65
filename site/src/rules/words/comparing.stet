// Reads the author's own words for what they say, however they're punctuated. They've been through
// `tidy`, so they're in lower case.
import unicode
import ./numbers { Span, in_decimals, numbers_in, span_of }
import ./spelling { apostrophes, dashes, unpunctuated }

// A list of forms that has been read, so that it can be compared with several others.
pub type Phrasing { readings: List<Reading>, terms: List<List<Text>> }

pub fn Phrasing.new(forms: [Text]) -> Phrasing {
  // Any text can be read. The proofs about marks rely on that.
  claim never panics

  plain = forms.map(form => without_either(in_decimals(form)))
  denied = carried_denials(plain)
  Phrasing {
    readings: readings(plain) + denied.map(form => read(form)),
    terms: (plain + denied).map(form => terms_in(form)),
  }
}

pub fn denials_in(form: Str) -> List<Text> { terms_in(form).filter(term => term is "no" | "not") }

// "no eye ring or eyebrow" may also say "no eyebrow". A form with its own "no" takes no other.
fn carried_denials(forms: [Text]) -> List<Text> {
  var denied = List<Text>(), earlier = Set<Text>()
  for form in forms {
    own = denials_in(form)
    if own.is_empty() {
      for denial in earlier { denied.push("{denial} {form}") }
    }

    for denial in own { earlier.add(denial) }
  }

  denied
}

fn without_either(form: Str) -> Text {
  var kept = "", word = ""
  for character in form.chars {
    if unicode.is_letter(character) {
      word.push_char(character)
    } else {
      if word != "either" { kept.add(word) }
      kept.push_char(character)
      word.clear()
    }
  }

  if word == "either" { kept } else { kept + word }
}

// Whether a form in one list could be read as saying the same as a form in the other. A doubtful
// case counts, since a pair that's flagged misleads nobody, and a false mark does.
pub fn Phrasing.could_overlap(self, other: Phrasing) -> Bool {
  @readings.any(a => other.readings.any(b => a.meets(b)))
    or @terms.any(a => other.terms.any(b => one_contains_other(a, b)))
}

// "bog and thicket" overlaps "thicket", but "not streaked" doesn't overlap "streaked".
fn one_contains_other(a: [Text], b: [Text]) -> Bool {
  (has_all(a, b) or has_all(b, a)) and not denies(a, b) and not denies(b, a)
}

fn has_all(whole: [Text], part: [Text]) -> Bool {
  part.all(term => whole.any(other => is_same_term(term, other)))
}

fn denies(denial: [Text], terms: [Text]) -> Bool {
  if denial.size != terms.size + 1 or denial[0] is not "no" | "not" { return false }
  for at, term in terms {
    if not is_same_term(term, denial[at + 1]) { return false }
  }

  true
}

fn is_same_term(a: Str, b: Str) -> Bool {
  a == b or a.strip_suffix("s") == b or b.strip_suffix("s") == a
}

// A form's words, parted by spaces and punctuation. A sign such as "+" is a word by itself.
fn terms_in(form: Str) -> List<Text> {
  characters = " {form.replace("grey", "gray")}  ".chars.list()
  var spaced = ""
  for at in 1..characters.size - 2 {
    (before, character, after) = (characters[at - 1], characters[at], characters[at + 1])
    is_decimal_point = character == '.' and before.is_digit() and after.is_digit()
    is_apostrophe = apostrophes.contains("{character}")

    // The "s" of "cooper's" is that word's last, and not another word.
    if is_apostrophe and after == 's' and not unicode.is_word_char(characters[at + 2]) { continue }
    if is_decimal_point {
      spaced.add(".")
    } else if is_apostrophe or is_punctuation(character) {
      spaced.add(" ")
    } else if unicode.is_punctuation_or_symbol(character) {
      spaced.add(" {character} ")
    } else {
      spaced.push_char(character)
    }
  }

  split_at_spaces(spaced).map(word => "{word}")
}

fn is_punctuation(character: Char) -> Bool {
  dashes.contains("{character}") or unicode.category(character).label.starts_with("P")
}

data Reading { letters: Text, numbers: List<F64>, span: Span? }

fn Reading.meets(self, other: Reading) -> Bool {
  (@letters == other.letters and @numbers == other.numbers)
    or @covers_a_number_of(other)
    or other.covers_a_number_of(self)
}

// If two spans overlap, one of them has an end in the other.
fn Reading.covers_a_number_of(self, other: Reading) -> Bool {
  @span is some(span) and other.numbers.any(number => span.low <= number <= span.high)
}

// A short form may share words with a longer neighbor. So "dark or pale brown" is also read as
// "dark brown", and "dark brown or red" as "dark red".
fn readings(forms: [Text]) -> List<Reading> {
  var found = forms.map(form => read(form))
  for at, form in forms {
    size = split_at_spaces(form).size
    if forms[at..].first_where(it => split_at_spaces(it).size > size) is some(next) {
      found.push(read_in_place(form, next, 0))
    }

    if forms[..at].last_where(it => split_at_spaces(it).size > size) is some(previous) {
      found.push(read_in_place(form, previous, split_at_spaces(previous).size - size))
    }
  }

  found
}

// Reads a form in place of as many of its neighbor's words. If that puts a number where there was
// none, as "2 khz-3 khz or 8 khz" does in "2 8 khz", it makes no range.
fn read_in_place(form: Str, neighbor: Str, start: Size) -> Reading {
  var words = split_at_spaces(neighbor), lines_up = true
  for at, word in split_at_spaces(form) {
    if starts_with_number(word) and not starts_with_number(words[start + at]) { lines_up = false }
    words[start + at] = word
  }

  reading = read(words.join(" "))
  if lines_up { reading } else { Reading { ..reading, span: none } }
}

fn starts_with_number(word: Str) -> Bool { word.bytes.first() is some('0'..='9') }

fn split_at_spaces(form: Str) -> List<Str> { form.words().list() }

fn read(form: Str) -> Reading {
  var letters = ""
  for character in unpunctuated(form).replace("&", "and").replace("grey", "gray").chars {
    if character is not ' ' | '0'..='9' { letters.push_char(character) }
  }

  // A last "s" may only be a plural, as in "1 or 2 bars".
  Reading { letters: letters.trim_suffix("s"), numbers: numbers_in(form), span: span_of(form) }
}
