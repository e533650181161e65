// A species while it's being entered, and the checks that it has to pass.
import unicode
import ./species { Species }
import ./traits { Trait, allows_zero }
import ./values { Range, Tenths, Value }
import ./wording { tidy, tidy_words }

// Measurements are kept in `typed`, by their traits' ids, since half of one may not be a range.
pub data Entry { bird: Species, typed: Map<Text, Text> }

pub fn Entry.new(bird: Species) -> Entry {
  var typed = Map<Text, Text>()
  for id, value in bird.recorded {
    if value is :range(range) { typed[id] = range.text() }
  }

  Entry { bird, typed }
}

pub fn Entry.text(self, trait_id: Str) -> Text { @typed.get(trait_id) else "" }

pub fn Entry.set_text(edit self, trait_id: Str, text: Str) {
  @typed[trait_id] = text
  @record(trait_id, Value.range(read_measurement(trait_id, text)) catch _ { Value.unknown })
}

pub fn Entry.set_words(edit self, trait_id: Str, words: [Text]) {
  @record(trait_id, :words(tidy_words(words)))
}

fn Entry.record(edit self, trait_id: Str, value: Value) {
  if value == :unknown or value == :words([]) {
    _ = @bird.recorded.swap_remove(trait_id)
  } else {
    @bird.recorded[trait_id] = value
  }
}

pub fn Entry.name_problem(self, others: [Species]) -> Text? {
  name = tidy(@bird.name)
  if name.is_empty() { return "Give the species a name." }
  is_taken = others.any(other => tidy(other.name) == name)
  if is_taken { "Another species has this name." } else { none }
}

// Why what was typed for a measurement can't be saved, if it can't.
pub fn Entry.refusal(self, trait: Trait) -> Refusal? {
  if @text(trait.id).is_blank() { return none }
  _ = read_measurement(trait.id, @text(trait.id)) catch reason { return reason }
  none
}

// The words that were typed for a trait, but aren't among its choices.
pub fn Entry.stray_words(self, trait: Trait) -> List<Text> {
  :choice(choices) = trait.kind else return []
  @bird.main().words(trait.id).filter(word => not choices.has(word))
}

// The species to save, or none while anything is wrong.
pub fn Entry.finish(self, others: [Species], traits: [Trait]) -> Species? {
  // A form that went missing could hide an overlap, so nothing is dropped to make a record fit.
  claim if result is some(saved) {
    identical(saved.recorded, @bird.recorded) and saved.year == @bird.year
  }

  // No misspelled choice is saved, to pass for a difference later.
  claim if result is some(saved) {
    every trait in traits {
      if trait.kind is :choice(choices) {
        every word in saved.main().words(trait.id) { choices.has(word) }
      }
    }
  }

  if @name_problem(others) is not none { return none }
  if traits.any(trait => @refusal(trait) is not none) { return none }
  if traits.any(trait => not @stray_words(trait).is_empty()) { return none }
  Species { ..@bird, name: unicode.trim(@bird.name), latin: unicode.trim(@bird.latin) }
}

pub table Refusal | message: Str {
  second_decimal  | "Use at most one decimal place, as in 5.8."
  other_text      | "Write just a number or a range, like 14 or 0.5-18, with no unit or other text."
  larger_first    | "The larger number is first. Put the smaller number first."
  zero            | "This measurement has to be above zero. Leave it blank if it's unknown."
  too_large       | "That number is too large. It has to be under a million."
}

fn read_measurement(trait_id: Str, text: Str) -> Range fails Refusal {
  range = read_range(text)
  if range.low == 0 and not allows_zero(trait_id) { fail Refusal.zero }
  range
}

// Reads "14", "14.5-18" or "14 to 18".
pub fn read_range(text: Str) -> Range fails Refusal {
  plain = text.replace("–", "-").replace("to", "-")
  (first, second) = plain.cut('-')
  (low, high) = (read_tenths(first), read_tenths(second else first))
  if low > high { fail Refusal.larger_first }
  Range { low, high }
}

// A second decimal is refused rather than rounded, since rounding could make or hide an overlap.
fn read_tenths(text: Str) -> Tenths fails Refusal {
  plain = text.trim().replace(",", ".")
  (before, after) = plain.cut('.')
  decimals = after else "0"
  whole = before.parse_size_clamped() else fail Refusal.other_text
  tenth = decimals.parse_size_clamped() else fail Refusal.other_text
  if decimals.size > 1 { fail Refusal.second_decimal }
  Tenths.of(whole * 10 + tenth) else fail Refusal.too_large
}
