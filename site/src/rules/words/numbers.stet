// Finds the numbers among the author's own words.
import unicode

const digit = ascii_set("0123456789")

// Digits with any decimals, and the text between them and the numeral before.
data Numeral { before: Text, written: Text }

fn Numeral.value(self) -> F64 {
  @written.to_float() else F64.max_value()  // It has hundreds of digits.
}

// The numerals in a form, and the text after the last.
fn numerals_in(form: Str) -> (List<Numeral>, Text) {
  var numerals = List<Numeral>(), at = 0
  while form.bytes[at..].find_in(digit) is some(gap) {
    var start = at + gap, end = form.bytes.skip(start, digit)
    if ends_in_decimal_point(form[..start]) {
      start -= 1
    } else if form.bytes[end..] is ['.', '0'..='9', ..] {
      end = form.bytes.skip(end + 1, digit)
    }

    numerals.push(Numeral { before: form[at..start], written: form[start..end] })
    at = end
  }

  (numerals, form[at..])
}

// The point of ".5" is one, but not those of "c.5" or "3...5".
fn ends_in_decimal_point(text: Str) -> Bool {
  var rest = text.strip_suffix(".") else return false
  previous = rest.next_back() else return true
  previous != '.' and not unicode.is_word_char(previous)
}

fn is_fraction_sign(character: Char) -> Bool { character is '¼'..='¾' | '⅐'..='⅞' }

pub fn has_number(form: Str) -> Bool {
  form.char_list().any(character => character.is_digit() or is_fraction_sign(character))
}

// Whether the comma at this byte has a digit before it, and just three after it.
pub fn is_thousands_comma(text: Str, at: Size) -> Bool {
  text.bytes[..at].last() is some('0'..='9') and text.bytes.skip(at + 1, digit) == at + 4
}

// Writes "2½" as "2 1/2".
fn without_fraction_signs(form: Str) -> Text {
  var text = ""
  for (at, character) in unicode.char_indices(form) {
    if is_fraction_sign(character) {
      if form.bytes[..at].last() is some('0'..='9') { text.add(" ") }
      text.add(unicode.nfkd("{character}"))
    } else {
      text.push_char(character)
    }
  }

  text.replace("\u{2044}", "/")
}

// It's doubtful if it may be separate numbers, as "500/800", "2/3/4" and "2-1/2" may.
data Fraction { value: F64, numeral_count: Size, is_doubtful: Bool }

// The fraction that these numerals start with, and any whole number in front of it.
fn leading_fraction(numerals: [Numeral]) -> Fraction? {
  at = if numerals.get(1)?.before is some(" " | "-") { 1 } else { 0 }
  [over, under, ..] = numerals[at..] else return none
  whole = if at == 1 { try numerals[0].written.parse_digits(10) } else { 0 }
  (top, bottom) = (try over.written.parse_digits(10), try under.written.parse_digits(10))
  if under.before.trim() != "/" or bottom == 0 { return none }

  is_plain = under.before == "/" and top < bottom and top.gcd(bottom) == 1
  is_in_chain = over.before == "/" or numerals.get(at + 2)?.before == "/"
  Fraction {
    value: F64(whole) + F64(top) / F64(bottom),
    numeral_count: at + 2,
    is_doubtful: not is_plain or is_in_chain or (at == 1 and over.before == "-"),
  }
}

// The form with each of its numbers written in one way, so that "2 1/2", "2½" and "2.50" are all
// "2.5". A doubtful fraction gives its value and its separate numbers too. Any comma that's left in
// a form is one of thousands.
pub fn in_decimals(form: Str) -> Text {
  (numerals, rest) = numerals_in(without_fraction_signs(form.replace(",", "")))
  var text = "", at = 0
  while numerals.get(at) is some(numeral) {
    text.add(numeral.before)
    if leading_fraction(numerals[at..]) is some(fraction) {
      text.add(decimal_text(fraction.value))
      if not fraction.is_doubtful {
        at += fraction.numeral_count
        continue
      }

      text.add("/")
    }

    text.add(decimal_text(numeral.value()))
    at += 1
  }

  text + rest
}

fn decimal_text(number: F64) -> Text {
  number.to_fixed(9).trim_end_chars(ascii_set("0")).trim_suffix(".")
}

// These last two take a form that has been through `in_decimals`.
pub fn numbers_in(form: Str) -> List<F64> { numerals_in(form).0.map(it => it.value()) }

pub data Span { low: F64, high: F64 }

// What a form covers, if it has two or more numbers. One that may have a minus sign counts both
// with it and without it.
pub fn span_of(form: Str) -> Span? {
  numerals = numerals_in(form).0
  if numerals.size < 2 { return none }
  var numbers = List<F64>()
  for at, numeral in numerals {
    numbers.push(numeral.value())
    if ends_in_minus(numeral.before, is_first: at == 0) { numbers.push(-numeral.value()) }
  }

  Span { low: try numbers.min(), high: try numbers.max() }
}

// A dash that's joined to a word, or has only spaces between it and a number, isn't a minus.
fn ends_in_minus(before: Str, is_first: Bool) -> Bool {
  var rest = before
  if rest.next_back() is not some('-' | '–' | '−') { return false }
  if rest.is_blank() { is_first } else { rest.ends_with(" ") or rest.ends_with("(") }
}
