// Splits what's typed for a trait of words into the forms that are saved.
import unicode
import ./by_words { denials_in }
import ./numbers { has_number, is_thousands_comma }
import ./spelling { spelled_to_save, tidy, unpunctuated }
import ./unknown { says_unknown }

// Each form that the words name, once. A plate joins forms with "or", so "bog or thicket" has to be
// two of them, or it would pass for a difference from "thicket". An "or" that joins nothing may be
// Oregon, so it's kept as a form, for `is_stray_or` to find.
pub fn tidy_words(words: [Text]) -> List<Text> {
  var kept = List<Text>()
  for typed in words {
    for form in forms_in(typed, follows_word: not kept.is_empty()) {
      if kept.find(form) is some(at) {
        if not is_denied_later(form, kept[at + 1..]) { continue }
        _ = kept.remove(at)
      }

      kept.push(form)
    }
  }

  kept
}

// A built-in trait's field hands over "either black, red or blue" in pieces. None of its choices
// has "either" or "or", so those can only be joiners.
pub fn tidy_choices(words: [Text]) -> List<Text> {
  tidy_words(words.map(it => " {tidy(it)} ".replace(" either ", " or "))).filter(it => it != "or")
}

// "spots, no bars or spots" may say "no spots", so it's the later "spots" that has to be kept.
fn is_denied_later(repeated: Str, between: [Text]) -> Bool {
  denials_in(repeated).is_empty() and between.any(form => not denials_in(form).is_empty())
}

// Whether a form is an "or" with no word after it, or ends in one. A plate can't print that.
pub fn is_stray_or(form: Str) -> Bool { unpunctuated(form.cut_last(' ').1 else form) == "or" }

fn forms_in(typed: Str, follows_word: Bool) -> List<Text> {
  var text = tidy(typed), forms = List<Text>()
  if text.contains("(or ") { text = text.replace("(", " ").replace(")", " ") }
  text = with_semicolons(text)
  for part in text.split(';') {
    for form in split_at_or(part, follows_word or not forms.is_empty()) {
      for piece in split_at_slashes(form) {
        forms.append(split_at_or(piece, follows_word or not forms.is_empty()))
      }
    }
  }

  has_or = text.replace(";", " ").replace("/", " ").words().list().has("or")
  if has_or and forms.size > 1 { without_first_either(forms) } else { forms }
}

// Puts a semicolon in place of each comma that starts a form.
fn with_semicolons(text: Str) -> Text {
  var marked = ""
  for (at, character) in unicode.char_indices(text) {
    marked.push_char(
      if character == ',' and not is_thousands_comma(text, at) { ';' } else { character }
    )
  }

  marked
}

fn without_first_either(forms: [Text]) -> List<Text> {
  if forms[0] == "either" { return forms[1..] }
  [Text(forms[0].trim_prefix("either "))] + forms[1..]
}

fn is_or(word: Str) -> Bool { word is "or" | "and/or" }

fn split_at_or(text: Str, follows_word: Bool) -> List<Text> {
  words = text.words().list()
  var forms = List<Text>(), form = List<Text>()
  for at, word in words {
    if not is_or(word) {
      form.push(spelled_to_save(word))
      continue
    }

    if not form.is_empty() { forms.push(replace(edit form, []).join(" ")) }
    joins = (follows_word or at > 0) and words.get(at + 1) is some(next) and not is_or(next)
    if not joins { forms.push("or") }
  }

  if not form.is_empty() { forms.push(form.join(" ")) }
  forms
}

// In "n/a", or with a number as in "5 notes/sec", a slash doesn't offer a choice.
fn split_at_slashes(form: Str) -> List<Text> {
  if says_unknown(form) or has_number(form) { return [form] }
  form.split('/').list().map(piece => Text(piece))
}
