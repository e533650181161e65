// What can be recorded about one trait of one bird, and when two such records tell birds apart.
import ./words/unknown { makes_unknown }

pub const max_tenths = 9_999_999

// Measurements are whole tenths of their unit, so that rounding never decides an overlap.
pub type Tenths = Int where 0 <= it <= max_tenths

// Both ends belong to the range.
pub data Range { low: Tenths, high: Tenths } where low <= high

// `words` lists every form that the trait takes in a species, such as "black" and "yellow" for legs
// that may be either. `months` names those of a season.
pub type Value = unknown | range(Range) | words(List<Text>) | months(List<Text>)

pub fn Value.is_known(self) -> Bool {
  spec is_doubted = self is :words(forms) and any form in forms { makes_unknown(form) }
  claim result
    == (self != :unknown and self != :words([]) and self != :months([]) and not is_doubted)

  match self {
    :unknown => false
    :range(_) => true
    :words(words) => not words.is_empty() and not words.any(word => makes_unknown(word))
    :months(names) => not names.is_empty()
  }
}

// Whether a bird with this record could be found to measure `size`.
pub spec fn allows_size(value: Value, size: Int) -> Bool {
  value is :range(range) and range.low <= size <= range.high
}

// Whether a bird with this record could be described by `word`, or be seen in that month.
pub spec fn allows_word(value: Value, word: Text) -> Bool {
  value is :words(words) | :months(words) and words.has(word)
}

// Whether both values are recorded, and have nothing in common.
pub fn are_apart(a: Value, b: Value) -> Bool {
  // An unknown value never counts.
  claim if result { a.is_known() and b.is_known() }

  // Nothing that someone could see in the field fits both birds.
  claim if result {
    every size: Int { not (allows_size(a, size) and allows_size(b, size)) }
  }

  claim if result {
    every word: Text { not (allows_word(a, word) and allows_word(b, word)) }
  }

  // A measurement can't be compared with words.
  claim if result { (a is :range(_)) == (b is :range(_)) }

  // A real difference is never missed.
  claim if not result and a is :range(x) and b is :range(y) {
    allows_size(a, max(x.low, y.low)) and allows_size(b, max(x.low, y.low))
  }

  claim if not result and a is :words(xs) and b is :words(_) and a.is_known() and b.is_known() {
    any word in xs { allows_word(b, word) }
  }

  claim if not result and a is :months(xs) and b is :months(_) and a.is_known() and b.is_known() {
    any name in xs { allows_word(b, name) }
  }

  match (a, b) {
    (:range(x), :range(y)) => x.high < y.low or y.high < x.low
    (:words(xs), :words(ys)) | (:months(xs), :months(ys)) =>
      a.is_known() and b.is_known() and not xs.any(word => ys.has(word))
    else => false
  }
}

// Whether `whole` allows all that `part` does, and is empty if that is.
pub spec fn covers(whole: Value, part: Value) -> Bool {
  match (whole, part) {
    (:unknown, _) => true
    (:range(all), :range(it)) => all.low <= it.low and it.high <= all.high
    (:words(all), :words(its)) | (:months(all), :months(its)) => all.is_empty() == its.is_empty()
      and every word in its { all.has(word) }
    else => false
  }
}

// The value of a bird that may show either. Words that say "not sure" are kept, and so make the
// whole list unknown.
pub fn Value.widened(self, other: Value) -> Value {
  match (self, other) {
    (:range(x), :range(y)) => :range(Range { low: min(x.low, y.low), high: max(x.high, y.high) })
    (:words(xs), :words(ys)) if not xs.is_empty() and not ys.is_empty() => :words(union(xs, ys))
    (:months(xs), :months(ys)) if not xs.is_empty() and not ys.is_empty() => :months(union(xs, ys))
    else => :unknown
  }
}

fn union(first: [Text], second: [Text]) -> List<Text> {
  first + second.filter(word => not first.has(word))
}

// The size at which a species is drawn.
pub fn Range.middle(self) -> Tenths {
  claim @low <= result <= @high
  claim 0 <= (@high - result) - (result - @low) <= 1

  (@low + @high) / 2
}

pub fn tenths_text(tenths: Int) -> Text {
  if tenths % 10 == 0 { "{tenths / 10}" } else { "{tenths / 10}.{tenths % 10}" }
}

pub fn Range.text(self) -> Text {
  if @low == @high { tenths_text(@low) } else { "{tenths_text(@low)}–{tenths_text(@high)}" }
}
