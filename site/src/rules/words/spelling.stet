// Evens out the words that people type, so that two ways of writing one thing aren't taken for a
// difference between two birds.
import unicode

// Capitals and spacing are evened out, or "Trill" would count as different from "trill".
pub fn tidy(word: Str) -> Text {
  var spaced = ""
  for character in unicode.name_key(word).chars {
    // Pasted text often has spaces that aren't ASCII.
    is_space = character.is_space() or character is '\u{200b}' | '\u{feff}'
    spaced.push_char(if is_space { ' ' } else { character })
  }

  spaced.words().list().join(" ")
}

pub const apostrophes = "'’‘ʼ`"
pub const dashes = "-‐‑‒–—―−"

// Signs such as "+", "<" and "♂" aren't here, since each means something.
const punctuation = dashes + "_.,:;!?/*()[]\"“”„«»…"

pub fn unpunctuated(form: Str) -> Text {
  var plain = ""
  for character in form.chars {
    if apostrophes.contains("{character}") { continue }
    plain.push_char(if punctuation.contains("{character}") { ' ' } else { character })
  }

  plain.words().list().join(" ")
}
