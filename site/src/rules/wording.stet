// Evens out the words that people type, so that two ways of writing one thing aren't taken for a
// difference between two birds.
import unicode
import ./numbers { has_number }
import ./phrases { says_unknown }

// Capitals and spacing are evened out, or "Trill" would count as different from "trill".
pub fn tidy(word: Str) -> Text {
  var spaced = ""
  for character in unicode.name_key(word).chars {
    // Pasted text often has spaces that aren't ASCII.
    is_space = character.is_space() or character is '\u{200b}' | '\u{feff}'
    spaced.push_char(if is_space { ' ' } else { character })
  }

  spaced.words().list().join(" ")
}

// Each form that the words name, once. A plate joins forms with "or", so "bog or thicket" has to be
// two of them, or it would pass for a difference from "thicket".
pub fn tidy_words(words: [Text]) -> List<Text> {
  var kept = List<Text>()
  for form in words.flat_map(it => forms_in(it)) {
    if not kept.has(form) { kept.push(form) }
  }

  kept
}

fn forms_in(typed: Str) -> List<Text> {
  var text = tidy(typed)
  if text.contains("(or ") { text = text.replace("(", " ").replace(")", " ") }
  forms = split_at_or(text.replace(",", " or ").replace(";", " or "))
  forms.flat_map(form => split_at_slashes(form))
}

fn split_at_or(text: Str) -> List<Text> {
  var forms = List<Text>(), form = List<Text>()
  for word in "{text} or".words() {
    if word is not "or" | "and/or" | "either" {
      form.push(respelled(word))
    } else if not form.is_empty() {
      forms.push(form.join(" "))
      form.clear()
    }
  }

  forms
}

fn respelled(word: Str) -> Text {
  word.split('-').list().map(part => if part == "grey" { "gray" } else { part }).join("-")
}

// In "n/a", or with a number as in "5 notes/sec", a slash doesn't offer a choice.
fn split_at_slashes(form: Str) -> List<Text> {
  if says_unknown(form) or has_number(form) { return [form] }
  split_at_or(form.replace("/", " or "))
}
