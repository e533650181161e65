// Finds the author's own words that say nothing about the bird.
import ./spelling { unpunctuated }

// What people type when they could have left a field blank. Beside other words, as in "trill or
// unknown", one of these still means that the bird might show anything.
const words_for_unknown: List<Text> = [
  "unknown", "not known", "not recorded", "not yet recorded", "don't know", "do not know",
  "not sure", "unsure", "no data", "tbd", "n/a", "?", "-",
]

const unknown_phrases = words_for_unknown.map(word => " {unpunctuated(word)} ")

// Whether this form makes its whole value unknown. It does if it says so, or if it's only an "or".
// That can't be saved, but a backup may have one, and it's not known what it stands for.
pub fn makes_unknown(form: Str) -> Bool {
  plain = unpunctuated(form)
  says_unknown(plain) or plain == "or"
}

// "na" has to stand alone, since "na na na" is a song.
fn says_unknown(plain: Str) -> Bool {
  spaced = " {plain} "
  plain == "na" or unknown_phrases.any(phrase => spaced.contains(phrase))
}
