// Reads the author's own words for what they say, however they're punctuated. They've been through
// `tidy`, so they're in lower case.

// What people type when they could have left a field blank. Beside other words, as in "trill or
// unknown", one of these still means that the bird might show anything.
pub const words_for_unknown: List<Text> = [
  "unknown", "not known", "not recorded", "not yet recorded", "don't know", "do not know",
  "not sure", "unsure", "no data", "tbd", "n/a", "?", "-",
]

const unknown_phrases = words_for_unknown.map(word => " {unpunctuated(word)} ")

// "na" has to stand alone, since "na na na" is a song.
pub fn says_unknown(form: Str) -> Bool {
  plain = " {unpunctuated(form)} "
  plain == " na " or unknown_phrases.any(phrase => plain.contains(phrase))
}

const apostrophes = "'’‘ʼ`"
const dashes = "-‐‑‒–—―−"

// Signs such as "+", "<" and "♂" aren't here, since each means something.
const punctuation = dashes + "_.,:;!?/*()[]\"“”„«»…"

fn unpunctuated(form: Str) -> Text {
  var plain = ""
  for character in form.chars {
    if apostrophes.contains("{character}") { continue }
    plain.push_char(if punctuation.contains("{character}") { ' ' } else { character })
  }

  plain.words().list().join(" ")
}
