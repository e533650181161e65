// Decides whether two values in the author's own words could say the same thing. Their forms have
// been through splitting.stet, so they're in lower case.
//
// Each form is read in two ways, and it overlaps another if either way says so. One way wouldn't
// do, since running words together loses where they end, and keeping them apart makes spaces count.
// README.md has the rules, under "How your own words are compared":
// - by_letters.stet has those of "Letters" and "Numbers". It finds that "eye ring" is "eyering".
// - by_words.stet has those of "Words". It finds "trill" in "dry trill", but no "pip" in "pipit".
// - This file has those that go for both, which are about "either", and a "no" that carries on.
import unicode
import ./by_letters { ByLetters, with_shared_words }
import ./by_words { ByWords, denials_in }
import ./numbers { in_decimals }

// A list of forms that has been read, so that it can be compared with several others.
pub type Phrasing { by_letters: List<ByLetters>, by_words: List<ByWords> }

pub fn Phrasing.new(forms: [Text]) -> Phrasing {
  // Any text can be read. The proofs about marks rely on that.
  claim never panics

  plain = forms.map(form => without_either(in_decimals(form)))
  denied = carried_denials(plain)
  Phrasing {
    by_letters: with_shared_words(plain) + denied.map(form => ByLetters(form)),
    by_words: (plain + denied).map(form => ByWords(form)),
  }
}

// Whether a form in one list could be read as saying the same as a form in the other. A doubtful
// case counts, since a pair that's flagged misleads nobody, and a false mark does.
pub fn Phrasing.could_overlap(self, other: Phrasing) -> Bool {
  @by_letters.any(a => other.by_letters.any(b => a.overlaps(b)))
    or @by_words.any(a => other.by_words.any(b => a.overlaps(b)))
}

// "no eye ring or eyebrow" may also say "no eyebrow". A form with its own "no" takes no other.
fn carried_denials(forms: [Text]) -> List<Text> {
  var denied = List<Text>(), earlier = Set<Text>()
  for form in forms {
    own = denials_in(form)
    if own.is_empty() {
      for denial in earlier { denied.push("{denial} {form}") }
    }

    for denial in own { earlier.add(denial) }
  }

  denied
}

fn without_either(form: Str) -> Text {
  var kept = "", word = ""
  for character in form.chars {
    if unicode.is_letter(character) {
      word.push_char(character)
    } else {
      if word != "either" { kept.add(word) }
      kept.push_char(character)
      word.clear()
    }
  }

  if word == "either" { kept } else { kept + word }
}
