// A species while it's being entered, and the values in its fields.
import unicode
import ./measurements { read_measurement }
import ./plumage { Presence, main_id, no_season }
import ./species { OtherPlumage, Species, max_plumages, recorded_words }
import ./traits { Standard, Trait }
import ./values { Value }
import ./words/spelling { tidy }
import ./words/typing { WordEntry }
import ./words/splitting { is_stray_or, split_choices, split_own_words }

part entry_plumages, entry_checks

// A plumage's id, and a trait's.
type Field = (Int, Text)

// Measurements are kept in `typed`, since half of one may not be a range, and `word_entries` has
// the fields of words with text that hasn't been entered. An own value that's still empty is
// recorded as unknown, so `set_unknown` has the fields that were chosen to be.
pub data Entry {
  bird: Species,
  typed: Map<Field, Text>,
  set_unknown: Set<Field>,
  last_plumage_id: Int,
  word_entries: Map<Field, WordEntry> = Map(),
}

pub fn Entry.new(bird: Species) -> Entry {
  var typed = Map<Field, Text>(), set_unknown = Set<Field>()
  for id, value in bird.recorded {
    if value is :range(range) { typed[(main_id, id)] = range.text() }
  }

  for other in bird.other_plumages {
    if other.year == no_season { set_unknown.add((other.id, Standard.season.name)) }
    for id, value in other.own {
      if value is :range(range) { typed[(other.id, id)] = range.text() }
      if value == :unknown { set_unknown.add((other.id, id)) }
    }
  }

  last_plumage_id = bird.other_plumages.map(other => other.id).max() else main_id
  Entry { bird, typed, set_unknown, last_plumage_id }
}

// Whether an edit to one plumage, other than the main one, has left the rest as they were. Each is
// made from just the main one and its own differences.
spec fn spares_others(before: Species, after: Species, plumage_id: Int) -> Bool {
  plumage_id == main_id
    or (identical(after, Species { ..before, other_plumages: after.other_plumages })
      and every other in before.other_plumages {
        other.id == plumage_id or after.other_plumages.has(other)
      })
}

pub fn Entry.text(self, trait_id: Str, plumage_id: Int) -> Text {
  @typed.get((plumage_id, trait_id)) else ""
}

// The words that were entered for this plumage, and not any that it follows.
pub fn Entry.words(self, trait_id: Str, plumage_id: Int) -> List<Text> {
  other = @bird.other(plumage_id) else return recorded_words(@bird.recorded, trait_id)
  recorded_words(other.own, trait_id)
}

pub fn Entry.set_text(edit self, trait_id: Str, text: Str, plumage_id: Int) {
  claim spares_others(old @bird, @bird, plumage_id)

  @typed[(plumage_id, trait_id)] = text
  value = Value.range(read_measurement(trait_id, text)) catch _ { Value.unknown }
  @record(trait_id, value, plumage_id)
}

pub fn Entry.set_words(edit self, trait_id: Str, words: [Text], plumage_id: Int) {
  claim spares_others(old @bird, @bird, plumage_id)

  is_own = Standard.from_name(trait_id) is none
  forms = if is_own { split_own_words(words) } else { split_choices(words) }
  @record(trait_id, if forms.is_empty() { :unknown } else { :words(forms) }, plumage_id)
}

pub fn Entry.word_entry(self, trait_id: Str, plumage_id: Int) -> WordEntry {
  @word_entries.get((plumage_id, trait_id)) else WordEntry { entered: @words(trait_id, plumage_id) }
}

// The record follows each keystroke, so a save can't miss text that was never entered.
pub fn Entry.set_word_entry(edit self, trait_id: Str, words: WordEntry, plumage_id: Int) {
  claim spares_others(old @bird, @bird, plumage_id)

  @set_words(trait_id, words.forms(), plumage_id)
  field: Field = (plumage_id, trait_id)
  if words.is_typing() {
    @word_entries[field] = words
  } else {
    _ = @word_entries.swap_remove(field)
  }
}

fn Entry.record(edit self, trait_id: Str, value: Value, plumage_id: Int) {
  if plumage_id != main_id {
    if edit @bird.other(plumage_id) is some(other) { other.own[trait_id] = value }
  } else if value == :unknown {
    _ = @bird.recorded.swap_remove(trait_id)
  } else {
    @bird.recorded[trait_id] = value
  }
}

pub fn Entry.set_month(edit self, month: Int, presence: Presence, plumage_id: Int) {
  claim spares_others(old @bird, @bird, plumage_id)

  if plumage_id == main_id { @bird.year[month] = presence }
  edit other = @bird.other(plumage_id) else return
  if edit other.year is some(year) { year[month] = presence }
}
