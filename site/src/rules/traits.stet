// The traits that birds are compared by: the standard ones, and those that the author adds.
import ./looks { Bill, Breast, Color, Face, Head, Tail, Wing, word_for }
import ./values { Value }

// Where a trait's callout points.
pub type Part = bill | crown | face | throat | breast | back | wing | tail | legs

// A `choice` takes its words from a fixed list, and `free_words` takes any.
pub type Kind = measure(unit: Text) | choice(List<Text>) | free_words | season

// A trait with no `part` is about the whole bird, and is written under its name.
pub data Trait { key id: Text, label: Text, kind: Kind, part: Part? }

// These are in order of how easy they are to judge in the field, which settles the last ties
// between sets of marks. A trait with a noun reads as "Yellow legs".
pub table Standard | label: Str       | noun: Str | part: Part? {
  bill_shape       | "Bill shape"     | "bill"    | :bill
  bill_color       | "Bill color"     | "bill"    | :bill
  leg_color        | "Leg color"      | "legs"    | :legs
  crown_color      | "Crown color"    | "crown"   | :crown
  face             | "Face"           | ""        | :face
  breast_pattern   | "Breast pattern" | "breast"  | :breast
  wing_pattern     | "Wing pattern"   | "wings"   | :wing
  tail_shape       | "Tail shape"     | "tail"    | :tail
  throat_color     | "Throat color"   | "throat"  | :throat
  cheek_color      | "Cheek color"    | "cheek"   | :face
  breast_color     | "Breast color"   | "breast"  | :breast
  back_color       | "Back color"     | "back"    | :back
  head_shape       | "Head shape"     | "head"    | :crown
  length           | "Length"         | ""        | none
  bill_length      | "Bill length"    | ""        | :bill
  wingspan         | "Wingspan"       | ""        | none
  season           | "Season"         | ""        | none
}

fn Standard.kind(self) -> Kind {
  match self {
    :length | :wingspan => :measure("cm")
    :bill_length => :measure("mm")
    :season => :season
    :bill_shape => :choice(Bill.all.map(it => word_for(it.name)))
    :head_shape => :choice(Head.all.map(it => word_for(it.name)))
    :face => :choice(Face.all.map(it => word_for(it.name)))
    :breast_pattern => :choice(Breast.all.map(it => word_for(it.name)))
    :wing_pattern => :choice(Wing.all.map(it => word_for(it.name)))
    :tail_shape => :choice(Tail.all.map(it => word_for(it.name)))
    :bill_color | :leg_color | :crown_color | :throat_color | :cheek_color | :breast_color
      | :back_color => :choice(Color.all.map(it => word_for(it.name)))
  }
}

pub fn Standard.as_trait(self) -> Trait {
  Trait { id: @name, label: @label, kind: @kind(), part: @part }
}

pub const standard: List<Trait> = Standard.all.map(it => it.as_trait())

pub const months: List<Text> = [
  "Jan", "Feb", "Mar", "Apr", "May", "Jun", "Jul", "Aug", "Sep", "Oct", "Nov", "Dec",
]

// A bird is drawn from its built-in measurements, so only the author's own can be zero.
pub fn allows_zero(trait_id: Str) -> Bool { Standard.from_name(trait_id) is none }

// Whether the value can be recorded for this trait. A word that isn't one of the choices, such as
// "Gray", would pass for a difference from "gray".
pub fn Trait.admits(self, value: Value) -> Bool {
  match (value, @kind) {
    (:range(range), :measure(_)) => range.low > 0 or allows_zero(@id)
    (:words(_), :free_words) => true
    (:words(words), :choice(choices)) => words.all(word => choices.has(word))
    else => false
  }
}

// The value as it reads in a table, such as "black or yellow".
pub fn Trait.describe(self, value: Value) -> Text {
  if not value.is_known() { return "not recorded" }
  match (@kind, value) {
    (:measure(unit), :range(range)) => "{range.text()} {unit}"
    (_, :range(range)) => range.text()
    (_, :months(names)) => season_text(names)
    (_, :words(words)) => words.join(" or ")
    (_, :unknown) => "not recorded"
  }
}

// The value as it reads by itself in a callout, such as "Black or yellow legs".
pub fn Trait.phrase(self, value: Value) -> Text {
  noun = Standard.from_name(@id)?.noun else ""
  text = @describe(value)
  if noun.is_empty() { "{@label}: {text}" } else { "{capitalized(text)} {noun}" }
}

pub fn capitalized(text: Str) -> Text {
  first = text.first_bytes(1)
  "{first.upper_ascii()}{text[first.size..]}"
}

// Joins neighboring months into runs, which may cross the new year.
fn season_text(present: [Text]) -> Text {
  is_present = months.map(month => present.has(month))
  if is_present.all(it => it) { return "all year" }

  var runs = List<Text>()
  for start in 0..12 {
    if not is_present[start] or is_present[(start + 11) % 12] { continue }
    var end = start
    while is_present[(end + 1) % 12] { end = (end + 1) % 12 }
    runs.push(if end == start { months[start] } else { "{months[start]}–{months[end]}" })
  }

  runs.join(", ")
}

expect season_text(["Jan", "Feb", "Nov", "Dec"]) == "Nov–Feb"
expect season_text(["Apr", "May", "Sep"]) == "Apr–May, Sep"
expect season_text(months) == "all year"
expect Standard.leg_color.as_trait().phrase(:words(["black", "yellow"])) == "Black or yellow legs"
expect Standard.face.as_trait().phrase(:words(["eye ring"])) == "Face: eye ring"
expect Standard.face.as_trait().describe(:words([])) == "not recorded"
