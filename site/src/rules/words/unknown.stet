// Finds the author's own words that say nothing about the bird.
import ./spelling { unpunctuated }

// What people type when they could have left a field blank. Beside other words, as in "trill or
// unknown", one of these still means that the bird might show anything.
const words_for_unknown: List<Text> = [
  "unknown", "not known", "not recorded", "not yet recorded", "don't know", "do not know",
  "not sure", "unsure", "no data", "tbd", "n/a", "?", "-",
]

const unknown_phrases = words_for_unknown.map(word => " {unpunctuated(word)} ")

// "na" has to stand alone, since "na na na" is a song. An "or" by itself can't be saved, but may be
// in a backup, and a plate can't print it.
pub fn says_unknown(form: Str) -> Bool {
  plain = " {unpunctuated(form)} "
  plain is " na " | " or " or unknown_phrases.any(phrase => plain.contains(phrase))
}
