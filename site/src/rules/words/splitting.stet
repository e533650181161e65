// Splits what's typed for a trait of words into the forms that are saved. A plate joins forms with
// "or", so "bog or thicket" has to be two, or it would pass for a difference from "thicket".
import unicode
import ./by_words { denials_in }
import ./numbers { has_number, is_thousands_comma }
import ./spelling { spelled_to_save, tidy, unpunctuated }
import ./unknown { makes_unknown }

// What typed text is cut into. An "or" is stray if it lacks a word on either side, as in "WA, OR".
type Piece = form(Text) | joining_or | stray_or

// In the author's own words a stray "or" may be Oregon, so it stays in the record to be mended.
pub fn split_own_words(typed: [Text]) -> List<Text> {
  without_repeats(pieces_in(typed).filter_map(piece => match piece {
    :form(form) => some(form)
    :stray_or => some("or")
    :joining_or => none
  }))
}

// A built-in trait's field hands over "either black, red or blue" a comma at a time. No choice has
// "either" or "or" in it, so there those are two ways to write one joiner, and none is stray.
pub fn split_choices(typed: [Text]) -> List<Text> {
  pieces = pieces_in(typed.map(text => " {tidy(text)} ".replace(" either ", " or ")))
  without_repeats(pieces.filter_map(piece => if piece is :form(form) { form } else { none }))
}

// Whether a recorded form is a stray "or" or ends in one, which a plate can't print. This goes by
// the text, since that's all that a backup has, and since "OR." and "WA (OR)" are cut as forms.
pub fn is_stray_or(form: Str) -> Bool { unpunctuated(form.cut_last(' ').1 else form) == "or" }

// The pieces of all the texts in one field, in order.
fn pieces_in(typed: [Text]) -> List<Piece> {
  var pieces = List<Piece>()
  for text in typed {
    var own = cut_up(text)

    // Any word earlier in the field will do before an "or", so only the very first lacks one.
    if pieces.is_empty() and own.first() == :joining_or { own[0] = :stray_or }
    drop_leading_either(edit own)
    pieces.append(own)
  }

  pieces
}

// Slashes come last, since "and/or" has one, and whether the others cut depends on their form.
fn cut_up(typed: Str) -> List<Piece> {
  var text = tidy(typed), pieces = List<Piece>()
  if text.contains("(or ") { text = text.replace("(", " ").replace(")", " ") }
  for part in with_semicolons(text).split(';') {
    for piece in cut_at_or(part) {
      if piece is :form(form) and offers_choice_by_slash(form) {
        // A side may have an "or" that the slash hid from the first cut, as in "WA/OR".
        for side in form.split('/') { pieces.append(cut_at_or(side)) }
      } else {
        pieces.push(piece)
      }
    }
  }

  pieces
}

// Puts a semicolon in place of each comma that starts a form.
fn with_semicolons(text: Str) -> Text {
  var marked = ""
  for (at, character) in unicode.char_indices(text) {
    marked.push_char(
      if character == ',' and not is_thousands_comma(text, at) { ';' } else { character }
    )
  }

  marked
}

fn is_or(word: Str) -> Bool { word is "or" | "and/or" }

fn cut_at_or(text: Str) -> List<Piece> {
  words = text.words().list()
  var pieces = List<Piece>(), form = List<Text>()
  for at, word in words {
    if not is_or(word) {
      form.push(spelled_to_save(word))
      continue
    }

    if not form.is_empty() { pieces.push(:form(replace(edit form, []).join(" "))) }
    has_word_after = words.get(at + 1) is some(next) and not is_or(next)
    pieces.push(if has_word_after { :joining_or } else { :stray_or })
  }

  if not form.is_empty() { pieces.push(:form(form.join(" "))) }
  pieces
}

// The slash of "n/a" doesn't, and nor does one in a form with a number, such as "5 notes/sec".
fn offers_choice_by_slash(form: Str) -> Bool {
  form.has('/') and not makes_unknown(form) and not has_number(form)
}

// The "either" of "either bog or thicket" only leads up to the "or", and isn't part of a form.
fn drop_leading_either(edit pieces: List<Piece>) {
  first = pieces.find_where(piece => piece != :joining_or) else return
  :form(form) = copy pieces[first] else return
  if first == pieces.size - 1 or not pieces.any(piece => piece.has_or()) { return }
  if form == "either" {
    _ = pieces.remove(first)
  } else {
    pieces[first] = :form(form.trim_prefix("either "))
  }
}

fn Piece.has_or(self) -> Bool {
  :form(form) = self else return true

  // A form that kept its slash may have one beside that, as "3/or 4" does.
  form.replace("/", " ").words().list().any(word => is_or(word))
}

fn without_repeats(forms: [Text]) -> List<Text> {
  var kept = List<Text>()
  for form in forms {
    if kept.find(form) is some(at) {
      if not is_denied_later(form, kept[at + 1..]) { continue }
      _ = kept.remove(at)
    }

    kept.push(form)
  }

  kept
}

// "spots, no bars or spots" may say "no spots", so it's the later "spots" that has to be kept.
fn is_denied_later(repeated: Str, between: [Text]) -> Bool {
  denials_in(repeated).is_empty() and between.any(form => not denials_in(form).is_empty())
}
