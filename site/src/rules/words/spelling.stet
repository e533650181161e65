// Evens out the words that people type, so that two ways of writing one thing aren't taken for a
// difference between two birds.
import unicode

// Capitals and spacing are evened out, or "Trill" would count as different from "trill".
pub fn tidy(word: Str) -> Text {
  var spaced = ""
  for character in unicode.name_key(word).chars {
    // Pasted text often has spaces that aren't ASCII.
    is_space = character.is_space() or character is '\u{200b}' | '\u{feff}'
    spaced.push_char(if is_space { ' ' } else { character })
  }

  spaced.words().list().join(" ")
}

// "Grey" is respelled in two ways. A word that's saved gets printed, so it changes only where it
// has "grey" by itself or between hyphens, and a greylag keeps its name.
pub fn spelled_to_save(word: Str) -> Text {
  word.split('-').list().map(part => if part == "grey" { "gray" } else { part }).join("-")
}

// Nobody sees the text that's compared, so that changes everywhere, and "greyish" is "grayish".
pub fn spelled_to_compare(text: Str) -> Text { text.replace("grey", "gray") }

pub fn is_apostrophe(character: Char) -> Bool { character is '\'' | '’' | '‘' | 'ʼ' | '`' }

fn is_dash(character: Char) -> Bool { character is '-' | '‐' | '‑' | '‒' | '–' | '—' | '―' | '−' }

// There are two kinds of punctuation, and neither has signs such as "+", "<" and "♂". This is the
// kind that says nothing, so it can be left out.
fn is_silent_punctuation(character: Char) -> Bool {
  is_dash(character)
    or character is '_' | '.' | ',' | ':' | ';' | '!' | '?' | '/' | '*' | '…'
    or character is '(' | ')' | '[' | ']' | '"' | '“' | '”' | '„' | '«' | '»'
}

// And this is the kind that ends a word. It also has "&", "%" and "#", which do say something.
pub fn is_any_punctuation(character: Char) -> Bool {
  is_dash(character) or unicode.category(character).label.starts_with("P")
}

// Puts spaces for silent punctuation. An apostrophe just goes, so that "don't" is "dont".
pub fn unpunctuated(form: Str) -> Text {
  var plain = ""
  for character in form.chars {
    if is_apostrophe(character) { continue }
    plain.push_char(if is_silent_punctuation(character) { ' ' } else { character })
  }

  plain.words().list().join(" ")
}
