// Reads a form as its separate words. Two forms overlap if one has all of the other's, in any
// order. A form has been through `in_decimals` by now, so a number is written in just one way.
import unicode
import ./spelling { is_any_punctuation, is_apostrophe, spelled_to_compare }

pub type ByWords { words: List<Text> }

// Any punctuation parts words, so that "bog&thicket" has "thicket" in it. A sign such as "+" is a
// word by itself.
pub fn ByWords.new(form: Str) -> ByWords {
  characters = " {spelled_to_compare(form)}  ".chars.list()
  var spaced = ""
  for at in 1..characters.size - 2 {
    (before, character, after) = (characters[at - 1], characters[at], characters[at + 1])
    is_decimal_point = character == '.' and before.is_digit() and after.is_digit()
    if is_decimal_point {
      spaced.add(".")
    } else if is_apostrophe(character) {
      // The "s" of "cooper's" is that word's last, and not another word.
      if after != 's' or unicode.is_word_char(characters[at + 2]) { spaced.add(" ") }
    } else if is_any_punctuation(character) {
      spaced.add(" ")
    } else if unicode.is_punctuation_or_symbol(character) {
      spaced.add(" {character} ")
    } else {
      spaced.push_char(character)
    }
  }

  ByWords { words: spaced.words().list().map(word => "{word}") }
}

// "bog and thicket" overlaps "thicket", but "not streaked" doesn't overlap "streaked".
pub fn ByWords.overlaps(self, other: ByWords) -> Bool {
  (@has_all_of(other) or other.has_all_of(self)) and not @denies(other) and not other.denies(self)
}

fn ByWords.has_all_of(self, other: ByWords) -> Bool {
  other.words.all(word => @words.any(own => is_same_word(word, own)))
}

// Whether this is just the other form with "no" or "not" in front.
fn ByWords.denies(self, other: ByWords) -> Bool {
  if @words.size != other.words.size + 1 or not is_denial(@words[0]) { return false }
  for at, word in other.words {
    if not is_same_word(word, @words[at + 1]) { return false }
  }

  true
}

// Any word's last "s" may only be a plural. It's allowed for here, rather than cut off as a form is
// read, since cutting one from both "moss" and "mos" would leave them different.
fn is_same_word(a: Str, b: Str) -> Bool {
  a == b or a.strip_suffix("s") == b or b.strip_suffix("s") == a
}

fn is_denial(word: Str) -> Bool { word is "no" | "not" }

pub fn denials_in(form: Str) -> List<Text> { ByWords(form).words.filter(word => is_denial(word)) }
