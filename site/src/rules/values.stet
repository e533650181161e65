// What can be recorded about one trait of one bird, and when two such records tell birds apart.

pub const max_tenths = 9_999_999

// Measurements are whole tenths of their unit, so that rounding never decides an overlap.
pub type Tenths = Int where 1 <= it <= max_tenths

// Both ends belong to the range.
pub data Range { low: Tenths, high: Tenths } where low <= high

// `words` lists every form that the trait takes in a species, such as "black" and "yellow" for legs
// that may be either.
pub type Value = unknown | range(Range) | words(List<Text>)

// What people type when they could have left a field blank. Beside other words, as in "trill or
// unknown", one of these still means that the bird might show anything.
pub const words_for_unknown: List<Text> = [
  "unknown", "not known", "not recorded", "don't know", "not sure", "unsure", "n/a", "?", "-",
]

pub fn Value.is_known(self) -> Bool {
  spec says_unknown = any word in words_for_unknown { allows_word(self, word) }
  claim result == (self != :unknown and self != :words([]) and not says_unknown)

  match self {
    :unknown => false
    :range(_) => true
    :words(words) => not words.is_empty() and not words.any(word => words_for_unknown.has(word))
  }
}

// Whether a bird with this record could be found to measure `size`.
pub spec fn allows_size(value: Value, size: Int) -> Bool {
  value is :range(range) and range.low <= size <= range.high
}

// Whether a bird with this record could be described by `word`.
pub spec fn allows_word(value: Value, word: Text) -> Bool {
  value is :words(words) and words.has(word)
}

// Whether both values are recorded, and have nothing in common.
pub fn are_apart(a: Value, b: Value) -> Bool {
  // An unknown value never counts.
  claim if result { a.is_known() and b.is_known() }

  // Nothing that someone could see in the field fits both birds.
  claim if result {
    every size: Int { not (allows_size(a, size) and allows_size(b, size)) }
  }

  claim if result {
    every word: Text { not (allows_word(a, word) and allows_word(b, word)) }
  }

  // A measurement can't be compared with words.
  claim if result { (a is :range(_)) == (b is :range(_)) }

  // A real difference is never missed.
  claim if not result and a is :range(x) and b is :range(y) {
    allows_size(a, max(x.low, y.low)) and allows_size(b, max(x.low, y.low))
  }

  claim if not result and a is :words(xs) and b is :words(_) and a.is_known() and b.is_known() {
    any word in xs { allows_word(b, word) }
  }

  match (a, b) {
    (:range(x), :range(y)) => x.high < y.low or y.high < x.low
    (:words(xs), :words(ys)) => a.is_known() and b.is_known() and not xs.any(word => ys.has(word))
    else => false
  }
}

// The size at which a species is drawn.
pub fn Range.middle(self) -> Tenths {
  claim @low <= result <= @high
  claim 0 <= (@high - result) - (result - @low) <= 1

  (@low + @high) / 2
}

pub fn tenths_text(tenths: Int) -> Text {
  if tenths % 10 == 0 { "{tenths / 10}" } else { "{tenths / 10}.{tenths % 10}" }
}

pub fn Range.text(self) -> Text {
  if @low == @high { tenths_text(@low) } else { "{tenths_text(@low)}–{tenths_text(@high)}" }
}
