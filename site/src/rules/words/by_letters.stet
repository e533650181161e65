// Reads a form as its letters, run together, and its numbers. Two forms overlap if those are the
// same, or if one covers a number of the other. A form has been through `in_decimals` by now.
import ./numbers { Span, numbers_in, span_of }
import ./spelling { spelled_to_compare, unpunctuated }

pub type ByLetters { letters: Text, numbers: List<F64>, span: Span? }

pub fn ByLetters.new(form: Str) -> ByLetters {
  // Only silent punctuation goes, since an "&" has to come out as "and" does.
  var letters = ""
  for character in spelled_to_compare(unpunctuated(form).replace("&", "and")).chars {
    if character is not ' ' | '0'..='9' { letters.push_char(character) }
  }

  // A last "s" may only be a plural, as in "wing bars" against "wingbar". With the words run
  // together, the form's last is the only one that can be found.
  ByLetters { letters: letters.trim_suffix("s"), numbers: numbers_in(form), span: span_of(form) }
}

pub fn ByLetters.overlaps(self, other: ByLetters) -> Bool {
  (@letters == other.letters and @numbers == other.numbers)
    or @covers_a_number_of(other)
    or other.covers_a_number_of(self)
}

// If two spans overlap, one of them has an end in the other.
fn ByLetters.covers_a_number_of(self, other: ByLetters) -> Bool {
  @span is some(span) and other.numbers.any(number => span.low <= number <= span.high)
}

// Reads each of a value's forms. A short one may share words with a longer neighbor, so "dark or
// pale brown" is also read as "dark brown", and "dark brown or red" as "dark red".
pub fn with_shared_words(forms: [Text]) -> List<ByLetters> {
  var found = forms.map(form => ByLetters(form))
  for at, form in forms {
    size = split_at_spaces(form).size
    if forms[at..].first_where(it => split_at_spaces(it).size > size) is some(next) {
      found.push(read_in_place(form, next, 0))
    }

    if forms[..at].last_where(it => split_at_spaces(it).size > size) is some(previous) {
      found.push(read_in_place(form, previous, split_at_spaces(previous).size - size))
    }
  }

  found
}

// Reads a form in place of as many of its neighbor's words. If that puts a number where there was
// none, as "2 khz-3 khz or 8 khz" does in "2 8 khz", it makes no range.
fn read_in_place(form: Str, neighbor: Str, start: Size) -> ByLetters {
  var words = split_at_spaces(neighbor), lines_up = true
  for at, word in split_at_spaces(form) {
    if starts_with_number(word) and not starts_with_number(words[start + at]) { lines_up = false }
    words[start + at] = word
  }

  reading = ByLetters(words.join(" "))
  if lines_up { reading } else { ByLetters { ..reading, span: none } }
}

fn starts_with_number(word: Str) -> Bool { word.bytes.first() is some('0'..='9') }

fn split_at_spaces(form: Str) -> List<Str> { form.words().list() }
